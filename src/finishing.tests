import tasks
import server/scenarios
import ./helpers { TestBoard, new_board, person, with_server }

with scenarios

// Returns two boards, and the task "x" that's on both.
fn two_boards() -> (TestBoard, TestBoard, Int) {
  ann = person("ann")
  (europe, asia) = (new_board(ann, "Europe"), new_board(ann, "Asia"))
  task = europe.add("x", europe.doing)
  asia.share(task, asia.doing)
  _ = asia.add("a", asia.to_do)
  _ = asia.add("b", asia.done)
  (europe, asia, task)
}

test "finishing and reopening reach every board, even one that the caller isn't on" {
  with_server(() => {
    (europe, asia, task) = two_boards()
    bo = person("bo")
    europe.admit(bo)

    expect bo.post("/tasks/{task}/finish", "").json_at("is_finished") == "true"
    expect europe.picture() == "[] [] [x]" and asia.picture() == "[a] [] [b x]"

    expect bo.post("/tasks/{task}/reopen", "").json_at("is_finished") == "false"
    expect europe.picture() == "[x] [] []" and asia.picture() == "[a x] [] [b]"
  })
}

test "reopening an open task or finishing a finished one moves nothing" {
  with_server(() => {
    (_, asia, task) = two_boards()
    expect asia.admin.post("/tasks/{task}/reopen", "").status() == 200
    expect asia.picture() == "[a] [x] [b]"

    expect asia.admin.post("/tasks/{task}/finish", "").status() == 200
    _ = asia.add("c", asia.done)
    expect asia.admin.post("/tasks/{task}/finish", "").status() == 200
    expect asia.picture() == "[a] [] [b x c]"
  })
}

test "whatever fails, a task that's finished and reopened at once ends the same everywhere" {
  set_time_limit(5m)
  with_server(() => {
    (europe, asia, task) = two_boards()
    paths = ["/tasks/{task}/finish", "/tasks/{task}/reopen"]
    _ = simulate(() => tasks.map_index(2, i => europe.admin.post(paths[i], "")))

    expect [
      "[] [x] [] and [a] [x] [b]",
      "[] [] [x] and [a] [] [b x]",
      "[x] [] [] and [a x] [] [b]",
    ].has("{europe.picture()} and {asia.picture()}")
  })
}
