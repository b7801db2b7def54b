import server/scenarios
import ./company { Company }
import ./helpers { answer, field, id_of, new_board, offer, recall, staff, texts, with_server }
import ./teams { Teams, expect_conflict, set_up, waiting_at }

with scenarios

test "an offer lapses for good when its maker is removed, and so does any in a recall" {
  with_server(() => {
    teams = set_up()
    Teams { ann, bo, cy, di, europe, asia, africa, task, .. } = teams
    (his, hers) = (teams.offer(bo, asia), teams.offer(ann, africa))
    expect ann.delete(europe.member_path(bo)).status() == 204
    expect answer(bo, his, "withdraw").status() == 404
    europe.admit(bo)
    expect teams.states(ann) == ["lapsed", "waiting"] and waiting_at(asia).is_empty()
    expect_conflict(answer(cy, his, "accept"), "offer_ended")

    expect_conflict(recall(ann, task, keep: [africa.id]), "not_on_board")
    expect teams.states(ann) == ["lapsed", "waiting"]
    expect recall(ann, task, keep: []).status() == 200
    expect teams.states(ann) == ["lapsed", "lapsed"]
    expect_conflict(answer(di, hers, "accept"), "offer_ended")
  })
}

test "a recall lapses an offer to a board that it keeps, and leaves ended offers as they were" {
  with_server(() => {
    teams = set_up()
    Teams { ann, di, europe, asia, africa, task, .. } = teams
    europe.admit(asia.admin)
    asia.share(task, asia.to_do)
    _ = teams.offer(ann, asia, as_home: true)
    expect answer(di, teams.offer(ann, africa), "decline").status() == 204

    expect recall(ann, task, keep: [asia.id]).status() == 200
    expect teams.states(ann) == ["lapsed", "declined"]
  })
}

test "sharing a task with a board lapses an offer of a card to it, but not one of the home" {
  as_home = each(false, true)
  with_server(() => {
    teams = set_up()
    Teams { ann, cy, di, europe, asia, africa, task, .. } = teams
    id = teams.offer(ann, asia)
    _ = teams.offer(ann, africa, as_home)
    europe.admit(di)
    africa.share(task, africa.to_do)
    expect di.delete("{africa.path}/cards/{task}").status() == 204
    expect teams.states(ann) == ["waiting", if as_home { "waiting" } else { "lapsed" }]

    expect ann.delete(europe.path).status() == 204
    expect waiting_at(asia).is_empty() and waiting_at(africa).is_empty()
    expect answer(cy, id, "accept").status() == 404
  })
}

test "an offer lapses with its maker's last way to the task, and one of the home with that" {
  with_server(() => {
    teams = set_up()
    Teams { ann, bo, europe, asia, africa, task, .. } = teams
    own = new_board(bo, "Own")
    own.share(task, own.to_do)
    _ = teams.offer(bo, asia)
    _ = teams.offer(bo, africa, as_home: true)

    expect bo.delete(europe.member_path(bo)).status() == 204
    expect teams.states(ann) == ["waiting", "lapsed"]

    removed = each(own.path, own.column_path(own.to_do), "{own.path}/cards/{task}")
    expect bo.delete(removed).status() == 204
    expect teams.states(ann) == ["lapsed", "lapsed"]
  })
}

test "when a home is lost, an offer of it only waits if its maker belongs to the next one" {
  with_server(() => {
    teams = set_up()
    Teams { ann, bo, europe, asia, africa, task, .. } = teams
    (next, later) = (new_board(ann, "Next"), new_board(bo, "Later"))
    for board in [next, later] {
      expect board.admin.post("{board.path}/cards", field("task_id", task)).status() == 201
    }

    next.take_offers()
    for (maker, board) in [(ann, asia), (bo, africa), (ann, next)] {
      _ = teams.offer(maker, board, as_home: true)
    }

    // Bo still sees the task, and Next has been given what it was offered.
    removed = each(europe.path, europe.column_path(europe.to_do), "{europe.path}/cards/{task}")
    expect ann.delete(removed).status() == 204
    expect teams.states(bo) == ["waiting", "lapsed", "lapsed"]
  })
}

test "a locked-out person's offers still wait, until they lose the task" {
  with_server(() => {
    Company { ann, bo, cy, di, europe, africa, hr, task, .. } = company.set_up()
    (to_hr, to_africa) =
      (offer(bo, task, hr.id).int_at("id"), offer(bo, task, africa.id).int_at("id"))
    membership = europe.member_path(bo)
    expect staff().post("/accounts/{id_of(bo)}/token", "").status() == 201
    expect bo.get("/me").status() == 401
    expect answer(di, to_hr, "accept").status() == 200

    expect ann.delete(membership).status() == 204
    expect_conflict(answer(cy, to_africa, "accept"), "offer_ended")
    expect texts(ann.get("/tasks/{task}/offers"), "items", "state") == ["accepted", "lapsed"]
  })
}
