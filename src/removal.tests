import tasks
import server/scenarios
import server/test_db
import ./company { Company, set_up }
import ./helpers {
  TestBoard, answer, assign, assignee_ids, field, id_of, new_board, offer, person, recall,
  with_server,
}

with scenarios

// Returns three boards that one person runs.
fn three_boards() -> (TestBoard, TestBoard, TestBoard) {
  ann = person("ann")
  (new_board(ann, "Europe"), new_board(ann, "Asia"), new_board(ann, "Pacific"))
}

// This reads the table, since a task that's left on no board would get 404 just as a deleted one
// does.
fn stored_titles() -> List<Text> {
  test_db.rows("select title from task order by id").filter_map(cells => cells[0])
}

test "deleting a board discards only the tasks that are on no other" {
  with_server(() => {
    (europe, asia, _) = three_boards()
    _ = europe.add("local", europe.to_do)
    _ = asia.add("first", asia.doing)
    asia.share(europe.add("lent", europe.to_do), asia.doing)
    europe.share(asia.add("borrowed", asia.doing), europe.doing)
    asia.share(europe.add("finished", europe.done), asia.done)

    expect europe.admin.delete(europe.path).status() == 204
    expect europe.admin.get(europe.path).status() == 404
    expect asia.picture() == "[] [first lent borrowed] [finished]"
    expect stored_titles() == ["first", "lent", "borrowed", "finished"]
  })
}

test "a task whose home is deleted moves to the board that has had it longest" {
  with_server(() => {
    (europe, asia, pacific) = three_boards()
    (a, b) = (europe.add("a", europe.to_do), europe.add("b", europe.to_do))
    for board in [pacific, asia] { board.share(a, board.to_do) }
    for board in [asia, pacific] { board.share(b, board.to_do) }
    _ = pacific.move(a, pacific.doing)

    expect europe.admin.delete(europe.path).status() == 204
    expect asia.home_of(a) == pacific.id and asia.home_of(b) == asia.id
  })
}

test "deleting a board drops the assignees who saw a task only there" {
  with_server(() => {
    (europe, asia, _) = three_boards()
    (bo, cy) = (person("bo"), person("cy"))
    for newcomer in [bo, cy] { europe.admit(newcomer) }
    asia.admit(cy)
    task = asia.add("a", asia.to_do)
    europe.share(task, europe.to_do)
    assign(task, [bo, cy])

    expect bo.delete(europe.path).status() == 403
    expect europe.admin.delete(europe.path).status() == 204
    expect assignee_ids(cy, task) == [id_of(cy)]
    expect bo.get("/me/tasks").int_at("items.size") == 0
  })
}

test "two boards that are deleted at once leave just the task that's on a third" {
  with_server(() => {
    (europe, asia, pacific) = three_boards()
    asia.share(europe.add("on two", europe.to_do), asia.to_do)
    task = europe.add("on three", europe.to_do)
    for board in [asia, pacific] { board.share(task, board.to_do) }

    paths = [europe.path, asia.path]
    statuses =
      simulate(only: [], () => tasks.map_index(2, i => asia.admin.delete(paths[i]).status()))
    expect statuses == [204, 204]
    expect stored_titles() == ["on three"] and pacific.home_of(task) == pacific.id
  })
}

test "a task that's shared as its only board is deleted survives, unless the sharing is refused" {
  with_server(() => {
    (europe, asia, _) = three_boards()
    body = field("task_id", europe.add("a", europe.to_do))
    (sharing, deletion) = simulate(
      only: [],
      () => tasks.all(
        () => asia.admin.post("{asia.path}/cards", body).status(),
        () => europe.admin.delete(europe.path).status(),
      ),
    )
    expect deletion == 204
    expect "{sharing}: {asia.picture()}" is "201: [a] [] []" | "404: [] [] []"
  })
}

test "removing a column discards only its tasks that are on no other board" {
  with_server(() => {
    (europe, asia, _) = three_boards()
    bo = person("bo")
    europe.admit(bo)
    _ = europe.add("elsewhere", europe.to_do)
    _ = europe.add("local", europe.doing)
    lent = europe.add("lent", europe.doing)
    asia.share(lent, asia.to_do)
    assign(lent, [bo])

    expect bo.delete(europe.column_path(europe.doing)).status() == 403
    expect europe.admin.delete(europe.column_path(europe.doing)).status() == 204
    expect europe.picture() == "[elsewhere] []" and stored_titles() == ["elsewhere", "lent"]
    expect asia.home_of(lent) == asia.id and assignee_ids(asia.admin, lent).is_empty()

    for needed in [europe.to_do, europe.done] {
      expect europe.admin.delete(europe.column_path(needed)).status() == 409
    }
  })
}

test "when both of a task's boards drop its card at once, one has to keep it" {
  with_server(() => {
    (europe, asia, _) = three_boards()
    task = europe.add("a", europe.to_do)
    asia.share(task, asia.to_do)

    paths = ["{europe.path}/cards/{task}", "{asia.path}/cards/{task}"]
    statuses =
      simulate(only: [], () => tasks.map_index(2, i => asia.admin.delete(paths[i]).status()))
    expect statuses.sorted() == [204, 409]
    expect asia.home_of(task) == if statuses[0] == 204 { asia.id } else { europe.id }
  })
}

test "only the members of a task's home may delete it from every board" {
  with_server(() => {
    (europe, asia, pacific) = three_boards()
    bo = person("bo")
    asia.admit(bo)
    task = europe.add("a", europe.to_do)
    for board in [asia, pacific] { board.share(task, board.to_do) }
    assign(task, [bo])
    expect bo.delete("/tasks/{task}").status() == 403

    expect europe.admin.delete("{europe.path}/cards/{task}").status() == 204
    expect bo.delete("/tasks/{task}").status() == 204
    expect pacific.picture() == "[] [] []" and stored_titles().is_empty()
  })
}

test "someone outside a task's home is told what they may not do" {
  with_server(() => {
    Company { cy, ann, africa, hr, task, .. } = set_up()
    expect answer(cy, offer(ann, task, africa.id).int_at("id"), "accept").status() == 200
    for (reply, what) in [
      (cy.delete("/tasks/{task}"), "delete it"),
      (recall(cy, task, keep: []), "do that"),
      (offer(cy, task, hr.id, as_home: true), "offer it as a home"),
    ] {
      expect reply.text_at("error") == "Only the members of a task's home board may {what}."
    }

    // A recall is refused before its key is looked at, and a deletion after.
    keyed = cy.with_header("idempotency-key", "k")
    expect keyed.post("/tasks/{task}/finish", "").status() == 200
    expect recall(keyed, task, keep: []).status() == 403
    expect keyed.delete("/tasks/{task}").text_at("code") == "key_reused"
  })
}
