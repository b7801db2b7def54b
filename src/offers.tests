import server/db { Schema }
import server/scenarios { Reply, TestClient }
import server/test_db
import server/two_worlds
import ./company { Company }
import ./database
import ./helpers {
  TestBoard, admin_token, answer, assign, field, id_of, new_board, offer, person, recall, staff,
  texts, with_server,
}
import ./main
import ./teams { Teams, expect_conflict, set_up, waiting_at }

with scenarios

test "a board that takes no offers gets the same refusal as one that doesn't exist" {
  with_server(() => {
    Teams { ann, bo, cy, europe, task, other, .. } = set_up()
    expect texts(bo.get("/directory"), "items", "name") == ["Asia", "Africa"]
    missing = offer(cy, other, 999_999)
    expect missing.status() == 404
    for reply in [offer(cy, other, europe.id), offer(ann, task, europe.id)] {
      expect reply.status() == 404 and reply.body == missing.body
    }

    europe.take_offers()
    made = offer(cy, other, europe.id)
    expect made.status() == 201
    europe.take_offers(false)
    expect waiting_at(europe) == ["X"]
    expect offer(cy, other, europe.id).body == missing.body
    expect answer(bo, made.int_at("id"), "accept").status() == 200
  })
}

test "an offer shows the task as it was, and gives the board nothing more" {
  with_server(() => {
    teams = set_up()
    Teams { ann, bo, cy, asia, task, .. } = teams
    expect ann.patch(teams.path(), `{"description":"By Friday"}`).status() == 200
    made = bo.post("{teams.path()}/offers", field("board_id", asia.id))
    expect made.status() == 201
    expect made.body
      == `{"id":1,"task_id":1,"board_id":2,"offered_by":3,"as_home":false,`
        + `"state":"waiting","title":"Translate","description":"By Friday"}`
    expect_conflict(offer(ann, task, asia.id, as_home: each(false, true)), "already_offered")

    expect ann.patch(teams.path(), `{"title":"Print","description":"Now"}`).status() == 200
    expect cy.get("{asia.path}/offers").json_at("items") == "[{made.body}]"
    expect ann.get("{teams.path()}/offers").json_at("items") == "[{made.body}]"

    for path in [teams.path(), "{teams.path()}/offers"] { expect cy.get(path).status() == 404 }
    expect cy.post("{asia.path}/cards", field("task_id", task)).status() == 404
    expect_conflict(ann.put("{teams.path()}/assignees/{id_of(cy)}", ""), "no_access")
    expect bo.get("{asia.path}/offers").status() == 404
  })
}

test "words that were erased from a task show in its offers only while those wait" {
  with_server(() => {
    Company { ann, cy, di, africa, hr, task, .. } = company.set_up()
    path = "/tasks/{task}"
    expect ann.patch(path, `{"description":"password hunter2"}`).status() == 200
    withdrawn = offer(ann, task, hr.id).int_at("id")
    expect ann.patch(path, `{"description":""}`).status() == 200
    for list in [di.get("{hr.path}/offers"), ann.get("{path}/offers")] {
      expect texts(list, "items", "description") == ["password hunter2"]
    }

    expect answer(ann, withdrawn, "withdraw").status() == 204
    expect answer(cy, offer(ann, task, africa.id).int_at("id"), "accept").status() == 200
    expect cy.get("{path}/offers").json_at("items")
      == `[{"id":1,"task_id":1,"board_id":5,"offered_by":2,"as_home":false,"state":"withdrawn"},`
        + `{"id":2,"task_id":1,"board_id":4,"offered_by":2,"as_home":false,"state":"accepted"}]`
  })
}

test "a declined or a lapsed offer has no words either, but a retry repeats its first reply" {
  with_server(() => {
    Company { ann, di, africa, hr, task, .. } = company.set_up()
    retrying = ann.with_header("idempotency-key", "k")
    made = offer(retrying, task, hr.id)
    expect offer(ann, task, africa.id).status() == 201
    expect answer(di, made.int_at("id"), "decline").status() == 204
    expect recall(ann, task, keep: []).status() == 200

    expect ann.get("/tasks/{task}/offers").json_at("items")
      == `[{"id":1,"task_id":1,"board_id":5,"offered_by":2,"as_home":false,"state":"declined"},`
        + `{"id":2,"task_id":1,"board_id":4,"offered_by":2,"as_home":false,"state":"lapsed"}]`
    expect made.text_at("title") == "T" and offer(retrying, task, hr.id).body == made.body
  })
}

// Account 1's task has an offer that was withdrawn. It's one statement, since the database's rules
// are checked after each.
const ended_earlier: Sql = """
  do $$ begin
    insert into board (name, created_by) values ('Europe', 1), ('HR', 1);
    insert into membership select id, 1, 'admin' from board;
    insert into board_column (board_id, name, is_finished, position)
      select id, 'Column', n = 2, n from board, generate_series(1, 2) n order by id, n;
    insert into task (title, description, is_finished, home_board_id) values ('T', '', false, 1);
    insert into card (task_id, board_id, column_id, is_finished, position)
      values (1, 1, 1, false, 1);
    insert into offer (task_id, board_id, offered_by, as_home, state, title, description)
      values (1, 2, 1, false, 'withdrawn', 'T', 'password hunter2');
  end $$
  """

test "nor does an offer that ended under an earlier version" {
  earlier = database.Migrations.steps[..16]  // Those up to offer_ends_once.
  settings = ["ADMIN_TOKEN={admin_token}"]
  test_db.run(main.main, earlier, settings: settings, inserts: [ended_earlier], () => {
    expect staff().get("/tasks/1/offers").json_at("items")
      == `[{"id":1,"task_id":1,"board_id":2,"offered_by":1,"as_home":false,"state":"withdrawn"}]`
  })
}

test "only a member of the home may offer that, and no board is offered what it has" {
  with_server(() => {
    teams = set_up()
    Teams { ann, cy, di, europe, asia, africa, task, .. } = teams
    expect offer(di, task, asia.id, as_home: true).status() == 404
    africa.admit(ann)
    expect ann.post("{africa.path}/cards", field("task_id", task)).status() == 201
    for board in [asia.id, europe.id, 999_999] {
      expect offer(di, task, board, as_home: true).status() == 403
    }

    europe.take_offers()
    expect_conflict(offer(ann, task, europe.id, as_home: true), "already_on_board")
    _ = teams.offer(ann, africa, as_home: true)
    expect_conflict(offer(ann, task, africa.id), "already_on_board")
    _ = teams.offer(di, asia)
    expect cy.get("{asia.path}/offers").int_at("items.0.offered_by") == id_of(di)
  })
}

test "a task may have 20 offers waiting" {
  with_server(() => {
    teams = set_up()
    Teams { ann, bo, cy, asia, task, other, .. } = teams
    boards = List.filled_by(20, n => new_board(cy, "Board {n}"))
    for board in boards {
      board.take_offers()
      _ = teams.offer(ann, board)
    }

    expect_conflict(offer(bo, task, asia.id), "quota")
    expect_conflict(offer(bo, task, boards[0].id), "already_offered")
    expect offer(cy, other, boards[0].id).status() == 201

    // An ended offer leaves room, and a refused one doesn't replace it.
    expect answer(cy, 1, "decline").status() == 204
    _ = teams.offer(bo, asia)
    expect_conflict(offer(bo, task, boards[0].id), "quota")
    expect teams.states(bo)[0] == "declined"
  })
}

test "offers are listed oldest first, a page at a time" {
  with_server(() => {
    teams = set_up()
    Teams { ann, cy, di, asia, africa, other, .. } = teams
    expect offer(cy, other, africa.id).status() == 201
    for board in [africa, asia] { _ = teams.offer(ann, board) }

    for (reader, path, ids) in [(di, "{africa.path}", (1, 2)), (ann, teams.path(), (2, 3))] {
      first = reader.get("{path}/offers?limit=1")
      rest = reader.get("{path}/offers?after={first.text_at("next")}")
      expect texts(first, "items", "id") == ["{ids.0}"]
        and texts(rest, "items", "id") == ["{ids.1}"]
    }
  })
}

test "an offer doesn't keep its task, and is deleted with that or with the offered board" {
  with_server(() => {
    teams = set_up()
    Teams { ann, di, europe, asia, africa, task, .. } = teams
    for board in [asia, africa] { _ = teams.offer(ann, board) }
    expect di.delete(africa.path).status() == 204
    expect texts(ann.get("{teams.path()}/offers"), "items", "board_id") == ["{asia.id}"]

    expect_conflict(ann.delete("{europe.path}/cards/{task}"), "last_board")
    removed = each(teams.path(), europe.column_path(europe.to_do), europe.path)
    expect ann.delete(removed).status() == 204
    expect waiting_at(asia).is_empty() and asia.picture() == "[X] [] []"
  })
}

// ## What each side can tell
// These play a scene in two worlds, and fail if anything that the outsider is sent differs.

test "an offered board can't tell what has become of the task, until it tries to accept" {
  set_time_limit(10m)
  two_worlds.run(with_server, except: ["POST /offers/:offer/accept"], worlds => {
    teams = set_up()
    Teams { ann, bo, cy, europe, asia, task, .. } = teams
    spare = new_board(ann, "Spare")
    _ = teams.offer(bo, asia)
    _ = worlds.secretly(owner: ann, outsiders: [cy], () => {
      spare.share(task, spare.to_do)
      assign(task, [bo])
      expect europe.move(task, europe.done).status() == 200
      ann.patch(teams.path(), `{"title":"Print","description":"By Friday"}`)
    })

    expect cy.delete("{asia.path}/cards/{task}").status() == 404
  })
}

// Adds a task and renames a column on one board, and has a new member of Asia decline the offer.
// The second world does that to another board, which keeps the ids the same in both.
fn furnish_and_decline(board: TestBoard, declining: TestClient, teams: Teams, id: Int) -> Reply {
  teams.asia.admit(declining)
  _ = board.add("Secret", board.doing)
  expect board.admin.patch(board.column_path(board.to_do), `{"name":"Secret"}`).status() == 200
  answer(declining, id, "decline")
}

test "a task's viewer can't tell an offered board's columns, members or tasks, or who answered" {
  set_time_limit(10m)
  two_worlds.run(with_server, worlds => {
    teams = set_up()
    Teams { ann, bo, cy, di, europe, asia, africa, .. } = teams
    (ed, own) = (person("ed"), new_board(bo, "Own"))
    own.share(teams.task, own.to_do)
    id = teams.offer(bo, asia)
    expect offer(ann, europe.add("Print", europe.to_do), asia.id, as_home: true).status() == 201
    _ = worlds.secretly_either(
      owner: cy,
      outsiders: [bo],
      () => furnish_and_decline(asia, di, teams, id),
      () => furnish_and_decline(africa, ed, teams, id),
    )

    expect teams.states(bo) == ["declined"]
    expect_conflict(bo.put("{teams.path()}/assignees/{id_of(di)}", ""), "no_access")
    expect bo.delete("{asia.path}/cards/{teams.other}").status() == 404
  })
}
