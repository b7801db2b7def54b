import server/scenarios { Reply }
import ./helpers {
  TestBoard, answer, field, new_board, offer, person, recall, staff, texts, with_server,
}
import ./teams { Teams, expect_conflict, set_up, waiting_at }

with scenarios

fn expect_task(reply: Reply, home: TestBoard, boards: [TestBoard]) {
  expect reply.status() == 200 and reply.int_at("home_board_id") == home.id
  expect texts(reply, "cards", "board_id") == boards.map(board => "{board.id}")
}

test "accepting an offer gives the board the task as it is now, once" {
  with_server(() => {
    teams = set_up()
    Teams { ann, bo, cy, europe, asia, .. } = teams
    id = teams.offer(bo, asia)
    expect ann.patch(teams.path(), `{"title":"Print"}`).status() == 200
    asia.take_offers(false)

    reply = answer(cy, id, "accept")
    expect_task(reply, home: europe, boards: [europe, asia])
    expect reply.text_at("title") == "Print" and asia.picture() == "[X Print] [] []"
    expect waiting_at(asia).is_empty() and teams.states(bo) == ["accepted"]
    expect bo.get(asia.path).status() == 404

    expect_conflict(answer(cy, id, "accept"), "offer_ended")
    expect cy.delete("{asia.path}/cards/{teams.task}").status() == 204
    expect_conflict(answer(cy, id, "accept"), "offer_ended")
  })
}

test "an accept has sharing's refusals, which leave the offer waiting" {
  as_home = each(false, true)
  with_server(() => {
    teams = set_up()
    Teams { ann, bo, cy, europe, asia, .. } = teams
    id = teams.offer(bo, asia, as_home)
    expect_conflict(answer(cy, id, "accept", field("column_id", asia.done)), "wrong_column")
    expect ann.post("{teams.path()}/finish", "").status() == 200
    expect_conflict(answer(cy, id, "accept", field("column_id", asia.doing)), "wrong_column")
    expect answer(cy, id, "accept", field("column_id", europe.done)).status() == 404
    expect teams.states(bo) == ["waiting"] and cy.get(teams.path()).status() == 404

    expect answer(cy, id, "accept").json_at("is_finished") == "true"
    expect asia.picture() == "[X] [] [Translate]"
  })
}

test "a task that's on 20 boards can get a new home among them, but no other card" {
  with_server(() => {
    teams = set_up()
    Teams { ann, cy, di, asia, africa, task, .. } = teams
    expect answer(di, teams.offer(ann, africa), "accept").status() == 200
    for n in 0..18 {
      board = new_board(ann, "Board {n}")
      board.share(task, board.to_do)
    }

    expect_conflict(answer(cy, teams.offer(ann, asia, as_home: true), "accept"), "quota")
    expect waiting_at(asia) == ["Translate"]
    expect answer(di, teams.offer(ann, africa, as_home: true), "accept").status() == 200
  })
}

test "accepting a task's home moves its rights, and the oldest board is still next in line" {
  with_server(() => {
    teams = set_up()
    Teams { ann, bo, cy, di, europe, asia, africa, task, .. } = teams
    expect answer(di, teams.offer(ann, africa), "accept").status() == 200
    expect offer(di, task, asia.id, as_home: true).status() == 403
    hers = teams.offer(ann, asia, as_home: true)
    his = teams.offer(bo, africa, as_home: true)

    expect_task(answer(cy, hers, "accept"), home: asia, boards: [europe, africa, asia])
    expect teams.states(ann) == ["accepted", "lapsed"]
    expect_conflict(answer(di, his, "accept"), "offer_ended")
    expect recall(ann, task, keep: []).status() == 403 and ann.delete(teams.path()).status() == 403

    expect di.delete(africa.path).status() == 204
    expect_task(ann.get(teams.path()), home: asia, boards: [europe, asia])
    expect texts(ann.get("{teams.path()}/offers"), "items", "id") == ["{hers}"]
    expect cy.delete("{asia.path}/cards/{task}").status() == 204
    expect_task(ann.get(teams.path()), home: europe, boards: [europe])
  })
}

test "a new home may recall the task from the old one" {
  with_server(() => {
    teams = set_up()
    Teams { ann, cy, asia, task, .. } = teams
    expect answer(cy, teams.offer(ann, asia, as_home: true), "accept").status() == 200
    expect_task(recall(cy, task, keep: []), home: asia, boards: [asia])
    expect ann.get(teams.path()).status() == 404
  })
}

test "a board that has the task becomes its home without moving its card" {
  with_server(() => {
    teams = set_up()
    Teams { ann, cy, europe, asia, task, .. } = teams
    expect answer(cy, teams.offer(ann, asia), "accept").status() == 200
    expect asia.move(task, asia.doing).status() == 200
    expect_conflict(offer(ann, task, asia.id), "already_on_board")

    body = field("column_id", each(asia.to_do, asia.done, 999_999))
    reply = answer(cy, teams.offer(ann, asia, as_home: true), "accept", body)
    expect_task(reply, home: asia, boards: [europe, asia])
    expect europe.picture() == "[Translate] [] []" and asia.picture() == "[X] [Translate] []"
  })
}

test "an offer that's declined or withdrawn stays ended, until the next one replaces it" {
  with_server(() => {
    teams = set_up()
    Teams { ann, bo, cy, asia, .. } = teams
    first = teams.offer(bo, asia)
    expect answer(cy, first, "decline").status() == 204
    expect_conflict(answer(bo, first, "withdraw"), "offer_ended")
    expect teams.states(bo) == ["declined"] and waiting_at(asia).is_empty()

    second = teams.offer(bo, asia)
    expect second != first and teams.states(bo) == ["waiting"]
    expect answer(cy, first, "accept").status() == 404

    expect answer(ann, second, "withdraw").status() == 204
    for verb in ["accept", "decline"] { expect_conflict(answer(cy, second, verb), "offer_ended") }
    expect teams.states(bo) == ["withdrawn"] and asia.picture() == "[X] [] []"
  })
}

test "the other side of an offer gets 403, and anyone else 404, even once it has ended" {
  has_ended = each(false, true)
  with_server(() => {
    teams = set_up()
    Teams { ann, bo, cy, di, asia, .. } = teams
    id = teams.offer(bo, asia)
    if has_ended { expect answer(ann, id, "withdraw").status() == 204 }

    for (other_side, verb) in [(bo, "accept"), (bo, "decline"), (cy, "withdraw")] {
      for body in [`{}`, `{"column_id":"first"}`] {
        expect answer(other_side, id, verb, body).status() == 403
      }

      for outsider in [di, staff()] {
        reply = answer(outsider, id, verb)
        expect reply.status() == 404 and reply.body == answer(outsider, 999_999, verb).body
      }
    }

    expect teams.states(bo) == [if has_ended { "withdrawn" } else { "waiting" }]
  })
}

test "a plain member on both sides of an offer may give any answer" {
  with_server(() => {
    teams = set_up()
    Teams { bo, europe, asia, .. } = teams
    both = person("ed")
    for board in [europe, asia] { board.admit(both) }
    for verb in ["decline", "withdraw"] {
      expect answer(both, teams.offer(bo, asia), verb).status() == 204
    }

    expect answer(both, teams.offer(both, asia), "accept").status() == 200
  })
}
