import server/scenarios
import ./company { Company, set_up }
import ./helpers {
  answer, expect_conflict, field, id_of, offer, recall, staff, waiting_at, with_server,
}

with scenarios

test "an offer lapses for good when its maker is removed, and so does any in a recall" {
  with_server(() => {
    cast = set_up()
    Company { ann, bo, cy, di, europe, africa, hr, task, .. } = cast
    (his, hers) = (cast.offer(bo, africa), cast.offer(ann, hr))
    expect ann.delete(europe.member_path(bo)).status() == 204
    expect answer(bo, his, "withdraw").status() == 404
    europe.admit(bo)
    expect cast.offer_states(ann) == ["lapsed", "waiting"] and waiting_at(africa).is_empty()
    expect_conflict(answer(cy, his, "accept"), "offer_ended")

    expect_conflict(recall(ann, task, keep: [hr.id]), "not_on_board")
    expect cast.offer_states(ann) == ["lapsed", "waiting"]
    expect recall(ann, task, keep: []).status() == 200
    expect cast.offer_states(ann) == ["lapsed", "lapsed"]
    expect_conflict(answer(di, hers, "accept"), "offer_ended")
  })
}

test "a recall lapses an offer to a board that it keeps, and leaves ended offers as they were" {
  with_server(() => {
    cast = set_up()
    Company { ann, di, europe, africa, hr, task, .. } = cast
    europe.admit(africa.admin)
    africa.share(task, africa.to_do)
    _ = cast.offer(ann, africa, as_home: true)
    expect answer(di, cast.offer(ann, hr), "decline").status() == 204

    expect recall(ann, task, keep: [africa.id]).status() == 200
    expect cast.offer_states(ann) == ["lapsed", "declined"]
  })
}

test "sharing a task with a board lapses an offer of a card to it, but not one of the home" {
  as_home = each(false, true)
  with_server(() => {
    cast = set_up()
    Company { ann, cy, di, europe, africa, hr, task, .. } = cast
    id = cast.offer(ann, africa)
    _ = cast.offer(ann, hr, as_home)
    europe.admit(di)
    hr.share(task, hr.to_do)
    expect di.delete("{hr.path}/cards/{task}").status() == 204
    expect cast.offer_states(ann) == ["waiting", if as_home { "waiting" } else { "lapsed" }]

    expect ann.delete(europe.path).status() == 204
    expect waiting_at(africa).is_empty() and waiting_at(hr).is_empty()
    expect answer(cy, id, "accept").status() == 404
  })
}

test "an offer lapses with its maker's last way to the task, and one of the home with that" {
  with_server(() => {
    cast = set_up()
    Company { ann, bo, europe, mine, africa, hr, task, .. } = cast
    mine.share(task, mine.to_do)
    _ = cast.offer(bo, africa)
    _ = cast.offer(bo, hr, as_home: true)

    expect bo.delete(europe.member_path(bo)).status() == 204
    expect cast.offer_states(ann) == ["waiting", "lapsed"]

    removed = each(mine.path, mine.column_path(mine.to_do), "{mine.path}/cards/{task}")
    expect bo.delete(removed).status() == 204
    expect cast.offer_states(ann) == ["lapsed", "lapsed"]
  })
}

test "when a home is lost, an offer of it only waits if its maker belongs to the next one" {
  with_server(() => {
    cast = set_up()
    Company { ann, bo, europe, asia, mine, africa, hr, task, .. } = cast
    for board in [asia, mine] {
      expect board.admin.post("{board.path}/cards", field("task_id", task)).status() == 201
    }

    asia.take_offers()
    for (maker, board) in [(ann, africa), (bo, hr), (ann, asia)] {
      _ = cast.offer(maker, board, as_home: true)
    }

    // Bo still sees the task, and Asia has been given what it was offered.
    removed = each(europe.path, europe.column_path(europe.to_do), "{europe.path}/cards/{task}")
    expect ann.delete(removed).status() == 204
    expect cast.offer_states(bo) == ["waiting", "lapsed", "lapsed"]
  })
}

test "a locked-out person's offers still wait, until they lose the task" {
  with_server(() => {
    cast = set_up()
    Company { ann, bo, cy, di, europe, africa, hr, .. } = cast
    (to_hr, to_africa) = (cast.offer(bo, hr), cast.offer(bo, africa))
    membership = europe.member_path(bo)
    expect staff().post("/accounts/{id_of(bo)}/token", "").status() == 201
    expect bo.get("/me").status() == 401
    expect answer(di, to_hr, "accept").status() == 200

    expect ann.delete(membership).status() == 204
    expect_conflict(answer(cy, to_africa, "accept"), "offer_ended")
    expect cast.offer_states(ann) == ["accepted", "lapsed"]
  })
}
