import server/scenarios
import ./company { Company, set_up }
import ./helpers {
  answer, expect_conflict, expect_task, field, new_board, offer, person, recall, staff, texts,
  waiting_at, with_server,
}

with scenarios

test "accepting an offer gives the board the task as it is now, once" {
  with_server(() => {
    cast = set_up()
    Company { ann, bo, cy, europe, africa, .. } = cast
    _ = africa.add("X", africa.to_do)
    id = cast.offer(bo, africa)
    expect ann.patch(cast.task_path(), `{"title":"Print"}`).status() == 200
    africa.take_offers(false)

    reply = answer(cy, id, "accept")
    expect_task(reply, home: europe, boards: [europe, africa])
    expect reply.text_at("title") == "Print" and africa.picture() == "[X Print] [] []"
    expect waiting_at(africa).is_empty() and cast.offer_states(bo) == ["accepted"]
    expect bo.get(africa.path).status() == 404

    expect_conflict(answer(cy, id, "accept"), "offer_ended")
    expect cy.delete("{africa.path}/cards/{cast.task}").status() == 204
    expect_conflict(answer(cy, id, "accept"), "offer_ended")
  })
}

test "an accept has sharing's refusals, which leave the offer waiting" {
  as_home = each(false, true)
  with_server(() => {
    cast = set_up()
    Company { ann, bo, cy, europe, africa, .. } = cast
    _ = africa.add("X", africa.to_do)
    id = cast.offer(bo, africa, as_home)
    expect_conflict(answer(cy, id, "accept", field("column_id", africa.done)), "wrong_column")
    expect ann.post("{cast.task_path()}/finish", "").status() == 200
    expect_conflict(answer(cy, id, "accept", field("column_id", africa.doing)), "wrong_column")
    expect answer(cy, id, "accept", field("column_id", europe.done)).status() == 404
    expect cast.offer_states(bo) == ["waiting"] and cy.get(cast.task_path()).status() == 404

    expect answer(cy, id, "accept").json_at("is_finished") == "true"
    expect africa.picture() == "[X] [] [T]"
  })
}

test "a task that's on 20 boards can get a new home among them, but no other card" {
  with_server(() => {
    cast = set_up()
    Company { ann, cy, di, africa, hr, task, .. } = cast
    expect answer(di, cast.offer(ann, hr), "accept").status() == 200
    for n in 0..18 {
      board = new_board(ann, "Board {n}")
      board.share(task, board.to_do)
    }

    expect_conflict(answer(cy, cast.offer(ann, africa, as_home: true), "accept"), "quota")
    expect waiting_at(africa) == ["T"]
    expect answer(di, cast.offer(ann, hr, as_home: true), "accept").status() == 200
  })
}

test "accepting a task's home moves its rights, and the oldest board is still next in line" {
  with_server(() => {
    cast = set_up()
    Company { ann, bo, cy, di, europe, africa, hr, task, .. } = cast
    expect answer(di, cast.offer(ann, hr), "accept").status() == 200
    expect offer(di, task, africa.id, as_home: true).status() == 403
    hers = cast.offer(ann, africa, as_home: true)
    his = cast.offer(bo, hr, as_home: true)

    expect_task(answer(cy, hers, "accept"), home: africa, boards: [europe, hr, africa])
    expect cast.offer_states(ann) == ["accepted", "lapsed"]
    expect_conflict(answer(di, his, "accept"), "offer_ended")
    expect recall(ann, task, keep: []).status() == 403
      and ann.delete(cast.task_path()).status() == 403

    expect di.delete(hr.path).status() == 204
    expect_task(ann.get(cast.task_path()), home: africa, boards: [europe, africa])
    expect texts(ann.get("{cast.task_path()}/offers"), "items", "id") == ["{hers}"]
    expect cy.delete("{africa.path}/cards/{task}").status() == 204
    expect_task(ann.get(cast.task_path()), home: europe, boards: [europe])
  })
}

test "a new home may recall the task from the old one" {
  with_server(() => {
    cast = set_up()
    Company { ann, cy, africa, task, .. } = cast
    expect answer(cy, cast.offer(ann, africa, as_home: true), "accept").status() == 200
    expect_task(recall(cy, task, keep: []), home: africa, boards: [africa])
    expect ann.get(cast.task_path()).status() == 404
  })
}

test "a board that has the task becomes its home without moving its card" {
  with_server(() => {
    cast = set_up()
    Company { ann, cy, europe, africa, task, .. } = cast
    _ = africa.add("X", africa.to_do)
    expect answer(cy, cast.offer(ann, africa), "accept").status() == 200
    expect africa.move(task, africa.doing).status() == 200
    expect_conflict(offer(ann, task, africa.id), "already_on_board")

    body = field("column_id", each(africa.to_do, africa.done, 999_999))
    reply = answer(cy, cast.offer(ann, africa, as_home: true), "accept", body)
    expect_task(reply, home: africa, boards: [europe, africa])
    expect europe.picture() == "[T] [] []" and africa.picture() == "[X] [T] []"
  })
}

test "an offer that's declined or withdrawn stays ended, until the next one replaces it" {
  with_server(() => {
    cast = set_up()
    Company { ann, bo, cy, africa, .. } = cast
    _ = africa.add("X", africa.to_do)
    first = cast.offer(bo, africa)
    expect answer(cy, first, "decline").status() == 204
    expect_conflict(answer(bo, first, "withdraw"), "offer_ended")
    expect cast.offer_states(bo) == ["declined"] and waiting_at(africa).is_empty()

    second = cast.offer(bo, africa)
    expect second != first and cast.offer_states(bo) == ["waiting"]
    expect answer(cy, first, "accept").status() == 404

    expect answer(ann, second, "withdraw").status() == 204
    for verb in ["accept", "decline"] { expect_conflict(answer(cy, second, verb), "offer_ended") }
    expect cast.offer_states(bo) == ["withdrawn"] and africa.picture() == "[X] [] []"
  })
}

test "the other side of an offer gets 403, and anyone else 404, even once it has ended" {
  has_ended = each(false, true)
  with_server(() => {
    cast = set_up()
    Company { ann, bo, cy, di, africa, .. } = cast
    id = cast.offer(bo, africa)
    if has_ended { expect answer(ann, id, "withdraw").status() == 204 }

    for (other_side, verb) in [(bo, "accept"), (bo, "decline"), (cy, "withdraw")] {
      for body in [`{}`, `{"column_id":"first"}`] {
        expect answer(other_side, id, verb, body).status() == 403
      }

      for outsider in [di, staff()] {
        reply = answer(outsider, id, verb)
        expect reply.status() == 404 and reply.body == answer(outsider, 999_999, verb).body
      }
    }

    expect cast.offer_states(bo) == [if has_ended { "withdrawn" } else { "waiting" }]
  })
}

test "a plain member on both sides of an offer may give any answer" {
  with_server(() => {
    cast = set_up()
    Company { bo, europe, africa, .. } = cast
    both = person("ed")
    for board in [europe, africa] { board.admit(both) }
    for verb in ["decline", "withdraw"] {
      expect answer(both, cast.offer(bo, africa), verb).status() == 204
    }

    expect answer(both, cast.offer(both, africa), "accept").status() == 200
  })
}
