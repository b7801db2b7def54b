// Bo sees two tasks that are also on Ann's board, Asia. Each test plays a scene twice, with Asia
// different in one way, and fails if anything that Bo is sent differs.
import json
import server/scenarios { Reply }
import server/two_worlds
import ./helpers { TestBoard, assign, field, id_of, new_board, person, recall, with_server }

with scenarios

type Version = first | second

// Ids count up across all boards. So what's added to Asia in one world is added to `spare` in the
// other, which shares nothing with Bo.
data Hidden { asia: TestBoard, spare: TestBoard, shared_task: Int }

fn Hidden.board(self, version: Version) -> TestBoard {
  if version is :first { @asia } else { @spare }
}

fn expect_hidden(make_secret: concurrent fn(Hidden, Version) -> Reply) {
  two_worlds.run(with_server, worlds => {
    (ann, bo) = (person("ann"), person("bo"))
    (mine, asia, spare) = (new_board(bo, "Mine"), new_board(ann, "Asia"), new_board(ann, "Spare"))
    mine.admit(ann)
    (lent, borrowed) = (mine.add("lent", mine.doing), asia.add("borrowed", asia.doing))
    asia.share(lent, asia.doing)
    expect ann.post("{mine.path}/cards", field("task_id", borrowed)).status() == 201
    for task in [lent, borrowed] { assign(task, [ann, bo]) }

    hidden = Hidden { asia, spare, shared_task: lent }
    _ = worlds.secretly_either(
      owner: ann,
      outsiders: [bo],
      () => make_secret(hidden, :first),
      () => make_secret(hidden, :second),
    )

    // The library goes on to try every route. These are the requests that it wouldn't make up:
    // changes that reach into Asia, and refusals that are about it.
    expect bo.post("/tasks/{borrowed}/finish", "").status() == 200
    expect mine.move(borrowed, mine.doing).status() == 200
    expect mine.move(borrowed, asia.done).status() == 404
    expect bo.delete("/tasks/{borrowed}").status() == 403
    expect bo.post("{mine.path}/cards", field("task_id", borrowed)).status() == 409
    expect bo.post("{asia.path}/cards", field("task_id", borrowed)).status() == 404
    expect bo.put("/tasks/{borrowed}/assignees/{id_of(helpers.staff())}", "").status() == 409
    expect recall(bo, borrowed, keep: []).status() == 403
    expect recall(bo, lent, keep: [spare.id]).status() == 409
    expect recall(bo, lent, keep: [asia.id]).status() == 200
    expect mine.combine(mine.doing, into: mine.done).status() == 204
    worlds.also_get(["/me/tasks?limit=1", "{mine.column_path(mine.done)}/cards?limit=1"])
  })
}

fn named(version: Version) -> Text { json.object().put("name", version.name).finish() }

test "a task's viewer can't tell what its other boards and their columns are called" {
  set_time_limit(10m)
  expect_hidden((hidden, version) => {
    asia = hidden.asia
    for column in [asia.to_do, asia.doing, asia.done] {
      expect asia.admin.patch(asia.column_path(column), named(version)).status() == 200
    }

    asia.admin.patch(asia.path, named(version))
  })
}

test "a task's viewer can't tell what a board in the directory calls its columns" {
  set_time_limit(10m)
  expect_hidden((hidden, version) => {
    asia = hidden.asia
    for column in [asia.to_do, asia.doing, asia.done] {
      expect asia.admin.patch(asia.column_path(column), named(version)).status() == 200
    }

    asia.admin.patch(asia.path, `{"takes_offers":true}`)
  })
}

test "a task's viewer can't tell what else is on its other boards" {
  set_time_limit(10m)
  expect_hidden((hidden, version) => {
    board = hidden.board(version)
    for column in [board.to_do, board.doing, board.done] {
      assign(board.add(version.name, column), [board.admin])
    }

    // This puts the shared task below whatever was added.
    expect hidden.asia.move(hidden.shared_task, hidden.asia.doing).status() == 200
    board.admin.post("{board.path}/columns", named(version))
  })
}
