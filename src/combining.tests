import tasks
import server/scenarios
import ./helpers { new_board, person, with_server }

with scenarios

test "combining keeps the order of each column's cards, and leaves other boards alone" {
  with_server(() => {
    ann = person("ann")
    (europe, asia) = (new_board(ann, "Europe"), new_board(ann, "Asia"))
    (a, x) = (europe.add("a", europe.to_do), europe.add("x", europe.doing))
    (b, y) = (europe.add("b", europe.to_do), europe.add("y", europe.doing))
    for task in [x, a, y, b] { asia.share(task, asia.doing) }
    _ = europe.move(y, europe.doing, before: x)

    expect europe.combine(europe.doing, into: europe.to_do).status() == 204
    expect europe.column_names() == ["To do", "Done"]
    expect europe.picture() == "[a b y x] []" and asia.picture() == "[] [x a y b] []"
  })
}

test "combining into the finished column finishes its tasks, in each board's own order" {
  with_server(() => {
    ann = person("ann")
    (europe, asia) = (new_board(ann, "Europe"), new_board(ann, "Asia"))
    ids = ["a", "b", "c"].map(title => europe.add(title, europe.doing))
    asia.share(ids[2], asia.doing)
    asia.share(ids[0], asia.doing)
    asia.share(ids[1], asia.to_do)
    for board in [europe, asia] { _ = board.add("z", board.done) }

    expect europe.combine(europe.doing, into: europe.done).status() == 204
    expect europe.picture() == "[] [z a b c]" and asia.picture() == "[] [] [z b c a]"
    for id in ids {
      expect ann.get("/tasks/{id}").json_at("is_finished") == "true"
    }
  })
}

test "combining leaves a board its finished column and an open one" {
  with_server(() => {
    ann = person("ann")
    (europe, asia) = (new_board(ann, "Europe"), new_board(ann, "Asia"))
    expect europe.combine(europe.doing, into: europe.doing).status() == 400
    expect europe.combine(europe.doing, into: asia.doing).status() == 404
    expect europe.combine(europe.done, into: europe.doing).text_at("code") == "finished_column"
    expect europe.combine(europe.to_do, into: europe.doing).status() == 204
    expect europe.combine(europe.doing, into: europe.done).text_at("code") == "last_open_column"
  })
}

test "a card that's moved into a column as it's being combined isn't lost" {
  with_server(() => {
    board = new_board(person("ann"), "Europe")
    task = board.add("a", board.done)
    (moved, combined) = simulate(
      only: [],
      () => tasks.all(
        () => board.move(task, board.doing).status(),
        () => board.combine(board.doing, into: board.to_do).status(),
      ),
    )
    expect combined == 204
    expect "{moved}: {board.picture()}" is "200: [a] []" | "404: [] [a]"
  })
}
