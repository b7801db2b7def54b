import server/scenarios
import ./company { Company, set_up }
import ./helpers { expect_conflict, new_board, person, texts, with_server }

with scenarios

test "a new task goes last in the column that's named, or else in the first open one" {
  with_server(() => {
    ann = person("ann")
    board = new_board(ann, "Europe")
    _ = board.add("a", board.to_do)
    added = ann.post("{board.path}/tasks", `{"title":"b"}`)
    expect added.status() == 201 and added.int_at("home_board_id") == board.id
    expect added.json_at("is_finished") == "false"
    expect ann.get("/tasks/{board.add("c", board.done)}").json_at("is_finished") == "true"
    expect board.picture() == "[a b] [] [c]"
  })
}

test "a column is read a page at a time" {
  with_server(() => {
    board = new_board(person("ann"), "Europe")
    for title in ["a", "b", "c"] { _ = board.add(title, board.to_do) }
    path = "{board.column_path(board.to_do)}/cards?limit=2"
    first = board.admin.get(path)
    expect texts(first, "items", "title") == ["a", "b"]
    expect texts(board.admin.get("{path}&after={first.text_at("next")}"), "items", "title") == ["c"]
  })
}

test "only those who see a task may reword it, and an edit changes nothing else" {
  with_server(() => {
    (board, bo) = (new_board(person("ann"), "Europe"), person("bo"))
    path = "/tasks/{board.add("a", board.to_do)}"
    expect bo.get(path).status() == 404 and bo.patch(path, `{"title":"b"}`).status() == 404

    board.admit(bo)
    edited = bo.patch(path, `{"description":"By Friday"}`)
    expect edited.text_at("title") == "a" and edited.text_at("description") == "By Friday"
    for body in [`{"title":""}`, `{"title":"\u0000"}`, `{"is_finished":true}`] {
      expect bo.patch(path, body).status() == 400
    }
  })
}

test "a retry doesn't add a task twice, even if a reply is lost" {
  with_server(() => {
    board = new_board(person("ann"), "Europe")
    ann = board.admin.with_header("idempotency-key", "k")
    _ = simulate(only: [:lost_reply], () => ann.post("{board.path}/tasks", `{"title":"a"}`))
    expect ann.post("{board.path}/tasks", `{"title":"a"}`).status() == 201
    expect board.picture() == "[a] [] []"
  })
}

test "a key covers one request, and each person has their own keys" {
  with_server(() => {
    Company { ann, bo, europe, .. } = set_up()
    path = "{europe.path}/tasks"
    (hers, his) = (ann.with_header("idempotency-key", "k"), bo.with_header("idempotency-key", "k"))
    expect hers.post(path, `{"title":"a"}`).status() == 201
    expect_conflict(hers.post(path, `{"title":"b"}`), "key_reused")
    expect his.post(path, `{"title":"a"}`).status() == 201
    expect europe.picture() == "[T a a] [] []"
  })
}
