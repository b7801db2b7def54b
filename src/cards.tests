import json
import tasks
import server/scenarios
import ./helpers { TestBoard, field, new_board, person, texts, with_server }

with scenarios

test "a shared task is one task, with a place of its own on each board" {
  with_server(() => {
    (ann, bo) = (person("ann"), person("bo"))
    (europe, asia) = (new_board(ann, "Europe"), new_board(ann, "Asia"))
    asia.admit(bo)
    task = europe.add("a", europe.to_do)
    expect bo.get("/tasks/{task}").status() == 404

    asia.share(task, asia.doing)
    edited = bo.patch("/tasks/{task}", `{"title":"b"}`)
    expect texts(edited, "cards", "column_id") == ["{europe.to_do}", "{asia.doing}"]
    expect edited.int_at("home_board_id") == europe.id
    expect europe.picture() == "[b] [] []" and asia.picture() == "[] [b] []"
    expect bo.get(europe.path).status() == 404
  })
}

test "sharing takes someone who sees the task and belongs to the new board" {
  with_server(() => {
    (ann, bo) = (person("ann"), person("bo"))
    (europe, mine) = (new_board(ann, "Europe"), new_board(bo, "Mine"))
    body = field("task_id", europe.add("a", europe.to_do))
    for caller in [ann, bo] {
      expect caller.post("{mine.path}/cards", body).status() == 404
    }
  })
}

test "sharing a task neither finishes nor reopens it" {
  with_server(() => {
    ann = person("ann")
    (europe, asia) = (new_board(ann, "Europe"), new_board(ann, "Asia"))
    (open, finished) = (europe.add("a", europe.doing), europe.add("b", europe.done))
    for (task, wrong_column) in [(open, asia.done), (finished, asia.doing)] {
      body = json.object().put("task_id", task).put("column_id", wrong_column).finish()
      expect ann.post("{asia.path}/cards", body).text_at("code") == "wrong_column"
      expect ann.post("{asia.path}/cards", field("task_id", task)).status() == 201
    }

    expect asia.picture() == "[a] [] [b]"
  })
}

test "when several add a task to a board at once, it gets one card" {
  with_server(() => {
    ann = person("ann")
    (europe, asia) = (new_board(ann, "Europe"), new_board(ann, "Asia"))
    body = field("task_id", europe.add("a", europe.to_do))
    statuses = tasks.map_index(3, _ => ann.post("{asia.path}/cards", body).status())
    expect statuses.sorted() == [201, 409, 409]
    expect asia.picture() == "[a] [] []"
  })
}

test "a move among open columns changes only that board" {
  with_server(() => {
    ann = person("ann")
    (europe, asia) = (new_board(ann, "Europe"), new_board(ann, "Asia"))
    (a, b, c) =
      (europe.add("a", europe.to_do), europe.add("b", europe.to_do), europe.add("c", europe.to_do))
    for task in [a, b, c] { asia.share(task, asia.to_do) }

    expect europe.move(c, europe.to_do, before: a).status() == 200
    expect europe.picture() == "[c a b] [] []"
    expect europe.move(a, europe.doing).status() == 200
    expect europe.move(b, europe.doing, before: a).status() == 200
    expect europe.picture() == "[c] [b a] []" and asia.picture() == "[a b c] [] []"
  })
}

test "a move into or out of the finished column is followed on the other boards" {
  with_server(() => {
    ann = person("ann")
    (europe, asia) = (new_board(ann, "Europe"), new_board(ann, "Asia"))
    (a, b) = (europe.add("a", europe.to_do), europe.add("b", europe.done))
    asia.share(a, asia.doing)

    expect europe.move(a, europe.done, before: b).json_at("is_finished") == "true"
    expect europe.picture() == "[] [] [a b]" and asia.picture() == "[] [] [a]"
    expect europe.move(a, europe.doing).json_at("is_finished") == "false"
    expect europe.picture() == "[] [a] [b]" and asia.picture() == "[a] [] []"
  })
}

test "a move has to name this board's card and column, and a neighbor in that column" {
  with_server(() => {
    ann = person("ann")
    (europe, asia) = (new_board(ann, "Europe"), new_board(ann, "Asia"))
    (a, b) = (europe.add("a", europe.to_do), europe.add("b", europe.to_do))
    expect asia.move(a, asia.done).status() == 404 and europe.move(a, asia.done).status() == 404
    expect europe.move(a, europe.done, before: b).status() == 400
    expect europe.move(a, europe.to_do, before: a).status() == 400
    expect europe.picture() == "[a b] [] []" and asia.picture() == "[] [] []"
  })
}

// Returns the titles on a column's first page and on the rest, with a change between the two.
fn read_around(board: TestBoard, column: Int, page_size: Int, change: fn()) -> List<Text> {
  path = "{board.column_path(column)}/cards"
  first = board.admin.get("{path}?limit={page_size}")
  change()
  rest = board.admin.get("{path}?after={first.text_at("next")}")
  texts(first, "items", "title") + texts(rest, "items", "title")
}

test "swapping two cards on a column's first page doesn't hide its second" {
  with_server(() => {
    board = new_board(person("ann"), "Europe")
    ids = ["x", "y", "a", "b", "c", "d"].map(title => board.add(title, board.to_do))
    for id in ids[..2] { _ = board.move(id, board.done) }

    titles = read_around(board, board.to_do, 2, () => {
      expect board.move(ids[3], board.to_do, before: ids[2]).status() == 200
    })

    expect titles.has("c") and titles.has("d")
  })
}

// The column has a to d, with gaps where cards have been deleted, and e comes from another column.
test "whatever one card does between two pages, the others are all listed, and one twice at most" {
  set_time_limit(10m)
  (moved, page_size) = (each(0..5), each(1..4))
  with_server(() => {
    ann = person("ann")
    titles: List<Text> = ["a", "b", "c", "d", "e"]
    for before in 0..5 {
      if before == moved and before < 4 { continue }
      board = new_board(ann, "Europe")
      var ids = List<Int>(), gaps = List<Int>()
      for title in titles[..4] {
        if title != "b" { gaps.push(board.add("gone", board.to_do)) }
        ids.push(board.add(title, board.to_do))
      }

      for gap in gaps { expect ann.delete("/tasks/{gap}").status() == 204 }

      listed = read_around(board, board.to_do, page_size, () => {
        task = ids.get(moved) else board.add("e", board.doing)
        expect board.move(task, board.to_do, before: ids.get(before)).status() == 200
      })

      var others = listed.filter(title => title != titles[moved])
      expected = titles[..4].filter(title => title != titles[moved])
      expect others.size <= expected.size + 1
      others.dedup()
      expect others == expected
    }
  })
}
