import server/scenarios { Reply, TestClient }
import server/two_worlds
import ./company { Company, set_up }
import ./helpers {
  TestBoard, answer, assign, expect_conflict, field, id_of, new_board, offer, person, recall, staff,
  texts, waiting_at, with_server, with_upgrade,
}

with scenarios

test "a board that takes no offers gets the same refusal as one that doesn't exist" {
  with_server(() => {
    Company { ann, bo, cy, europe, africa, task, .. } = set_up()
    other = africa.add("X", africa.to_do)
    expect texts(bo.get("/directory"), "items", "name") == ["Africa", "HR"]
    missing = offer(cy, other, 999_999)
    expect missing.status() == 404
    for reply in [offer(cy, other, europe.id), offer(ann, task, europe.id)] {
      expect reply.status() == 404 and reply.body == missing.body
    }

    europe.take_offers()
    made = offer(cy, other, europe.id)
    expect made.status() == 201
    europe.take_offers(false)
    expect waiting_at(europe) == ["X"]
    expect offer(cy, other, europe.id).body == missing.body
    expect answer(bo, made.int_at("id"), "accept").status() == 200
  })
}

test "an offer shows the task as it was, and gives the board nothing more" {
  with_server(() => {
    cast = set_up()
    Company { ann, bo, cy, africa, task, .. } = cast
    expect ann.patch(cast.task_path(), `{"description":"By Friday"}`).status() == 200
    made = bo.post("{cast.task_path()}/offers", field("board_id", africa.id))
    expect made.status() == 201
    expect made.body
      == `{"id":1,"task_id":1,"board_id":4,"offered_by":3,"as_home":false,`
        + `"state":"waiting","title":"T","description":"By Friday"}`
    expect_conflict(offer(ann, task, africa.id, as_home: each(false, true)), "already_offered")

    expect ann.patch(cast.task_path(), `{"title":"Print","description":"Now"}`).status() == 200
    expect cy.get("{africa.path}/offers").json_at("items") == "[{made.body}]"
    expect ann.get("{cast.task_path()}/offers").json_at("items") == "[{made.body}]"

    for path in [cast.task_path(), "{cast.task_path()}/offers"] {
      expect cy.get(path).status() == 404
    }

    expect cy.post("{africa.path}/cards", field("task_id", task)).status() == 404
    expect_conflict(ann.put("{cast.task_path()}/assignees/{id_of(cy)}", ""), "no_access")
    expect bo.get("{africa.path}/offers").status() == 404
  })
}

test "words that were erased from a task show in its offers only while those wait" {
  with_server(() => {
    Company { ann, cy, di, africa, hr, task, .. } = set_up()
    path = "/tasks/{task}"
    expect ann.patch(path, `{"description":"password hunter2"}`).status() == 200
    withdrawn = offer(ann, task, hr.id).int_at("id")
    expect ann.patch(path, `{"description":""}`).status() == 200
    for list in [di.get("{hr.path}/offers"), ann.get("{path}/offers")] {
      expect texts(list, "items", "description") == ["password hunter2"]
    }

    expect answer(ann, withdrawn, "withdraw").status() == 204
    expect answer(cy, offer(ann, task, africa.id).int_at("id"), "accept").status() == 200
    expect cy.get("{path}/offers").json_at("items")
      == `[{"id":1,"task_id":1,"board_id":5,"offered_by":2,"as_home":false,"state":"withdrawn"},`
        + `{"id":2,"task_id":1,"board_id":4,"offered_by":2,"as_home":false,"state":"accepted"}]`
  })
}

test "a declined or a lapsed offer has no words either, but a retry repeats its first reply" {
  with_server(() => {
    Company { ann, di, africa, hr, task, .. } = set_up()
    retrying = ann.with_header("idempotency-key", "k")
    made = offer(retrying, task, hr.id)
    expect offer(ann, task, africa.id).status() == 201
    expect answer(di, made.int_at("id"), "decline").status() == 204
    expect recall(ann, task, keep: []).status() == 200

    expect ann.get("/tasks/{task}/offers").json_at("items")
      == `[{"id":1,"task_id":1,"board_id":5,"offered_by":2,"as_home":false,"state":"declined"},`
        + `{"id":2,"task_id":1,"board_id":4,"offered_by":2,"as_home":false,"state":"lapsed"}]`
    expect made.text_at("title") == "T" and offer(retrying, task, hr.id).body == made.body
  })
}

// Account 1's task has an offer that was withdrawn.
const ended_earlier: Sql = """
  do $$ begin
    insert into board (name, created_by) values ('Europe', 1), ('HR', 1);
    insert into membership select id, 1, 'admin' from board;
    insert into board_column (board_id, name, is_finished, position)
      select id, 'Column', n = 2, n from board, generate_series(1, 2) n order by id, n;
    insert into task (title, description, is_finished, home_board_id) values ('T', '', false, 1);
    insert into card (task_id, board_id, column_id, is_finished, position)
      values (1, 1, 1, false, 1);
    insert into offer (task_id, board_id, offered_by, as_home, state, title, description)
      values (1, 2, 1, false, 'withdrawn', 'T', 'password hunter2');
  end $$
  """

test "nor does an offer that ended under an earlier version" {
  with_upgrade(added: "assignee_without_access", ended_earlier, () => {
    expect staff().get("/tasks/1/offers").json_at("items")
      == `[{"id":1,"task_id":1,"board_id":2,"offered_by":1,"as_home":false,"state":"withdrawn"}]`
  })
}

test "only a member of the home may offer that, and no board is offered what it has" {
  with_server(() => {
    cast = set_up()
    Company { ann, cy, di, europe, africa, hr, task, .. } = cast
    expect offer(di, task, africa.id, as_home: true).status() == 404
    hr.admit(ann)
    expect ann.post("{hr.path}/cards", field("task_id", task)).status() == 201
    for board in [africa.id, europe.id, 999_999] {
      expect offer(di, task, board, as_home: true).status() == 403
    }

    europe.take_offers()
    expect_conflict(offer(ann, task, europe.id, as_home: true), "already_on_board")
    _ = cast.offer(ann, hr, as_home: true)
    expect_conflict(offer(ann, task, hr.id), "already_on_board")
    _ = cast.offer(di, africa)
    expect cy.get("{africa.path}/offers").int_at("items.0.offered_by") == id_of(di)
  })
}

test "a task may have 20 offers waiting" {
  with_server(() => {
    cast = set_up()
    Company { ann, bo, cy, africa, task, .. } = cast
    other = africa.add("X", africa.to_do)
    boards = List.filled_by(20, n => new_board(cy, "Board {n}"))
    for board in boards {
      board.take_offers()
      _ = cast.offer(ann, board)
    }

    expect_conflict(offer(bo, task, africa.id), "quota")
    expect_conflict(offer(bo, task, boards[0].id), "already_offered")
    expect offer(cy, other, boards[0].id).status() == 201

    // An ended offer leaves room, and a refused one doesn't replace it.
    expect answer(cy, 1, "decline").status() == 204
    _ = cast.offer(bo, africa)
    expect_conflict(offer(bo, task, boards[0].id), "quota")
    expect cast.offer_states(bo)[0] == "declined"
  })
}

test "offers are listed oldest first, a page at a time" {
  with_server(() => {
    cast = set_up()
    Company { ann, cy, di, africa, hr, .. } = cast
    other = africa.add("X", africa.to_do)
    expect offer(cy, other, hr.id).status() == 201
    for board in [hr, africa] { _ = cast.offer(ann, board) }

    for (reader, path, ids) in [(di, "{hr.path}", (1, 2)), (ann, cast.task_path(), (2, 3))] {
      first = reader.get("{path}/offers?limit=1")
      rest = reader.get("{path}/offers?after={first.text_at("next")}")
      expect texts(first, "items", "id") == ["{ids.0}"]
        and texts(rest, "items", "id") == ["{ids.1}"]
    }
  })
}

test "an offer doesn't keep its task, and is deleted with that or with the offered board" {
  with_server(() => {
    cast = set_up()
    Company { ann, di, europe, africa, hr, task, .. } = cast
    _ = africa.add("X", africa.to_do)
    for board in [africa, hr] { _ = cast.offer(ann, board) }
    expect di.delete(hr.path).status() == 204
    expect texts(ann.get("{cast.task_path()}/offers"), "items", "board_id") == ["{africa.id}"]

    expect_conflict(ann.delete("{europe.path}/cards/{task}"), "last_board")
    removed = each(cast.task_path(), europe.column_path(europe.to_do), europe.path)
    expect ann.delete(removed).status() == 204
    expect waiting_at(africa).is_empty() and africa.picture() == "[X] [] []"
  })
}

// ## What each side can tell
// These play a scene in two worlds, and fail if anything that the outsider is sent differs.

test "an offered board can't tell what has become of the task, until it tries to accept" {
  set_time_limit(10m)
  two_worlds.run(with_server, except: ["POST /offers/:offer/accept"], worlds => {
    cast = set_up()
    Company { ann, bo, cy, europe, asia, africa, task, .. } = cast
    _ = africa.add("X", africa.to_do)
    _ = cast.offer(bo, africa)
    _ = worlds.secretly(owner: ann, outsiders: [cy], () => {
      asia.share(task, asia.to_do)
      assign(task, [bo])
      expect europe.move(task, europe.done).status() == 200
      ann.patch(cast.task_path(), `{"title":"Print","description":"By Friday"}`)
    })

    expect cy.delete("{africa.path}/cards/{task}").status() == 404
  })
}

// Adds a task and renames a column on one board, and has a new member of Africa decline the offer.
// The second world does that to another board, which keeps the ids the same in both.
fn furnish_and_decline(board: TestBoard, declining: TestClient, cast: Company, id: Int) -> Reply {
  cast.africa.admit(declining)
  _ = board.add("Secret", board.doing)
  expect board.admin.patch(board.column_path(board.to_do), `{"name":"Secret"}`).status() == 200
  answer(declining, id, "decline")
}

test "a task's viewer can't tell an offered board's columns, members or tasks, or who answered" {
  set_time_limit(10m)
  two_worlds.run(with_server, worlds => {
    cast = set_up()
    Company { ann, bo, cy, di, europe, mine, africa, hr, .. } = cast
    other = africa.add("X", africa.to_do)
    ed = person("ed")
    mine.share(cast.task, mine.to_do)
    id = cast.offer(bo, africa)
    expect offer(ann, europe.add("Print", europe.to_do), africa.id, as_home: true).status() == 201
    _ = worlds.secretly_either(
      owner: cy,
      outsiders: [bo],
      () => furnish_and_decline(africa, di, cast, id),
      () => furnish_and_decline(hr, ed, cast, id),
    )

    expect cast.offer_states(bo) == ["declined"]
    expect_conflict(bo.put("{cast.task_path()}/assignees/{id_of(di)}", ""), "no_access")
    expect bo.delete("{africa.path}/cards/{other}").status() == 404
  })
}
