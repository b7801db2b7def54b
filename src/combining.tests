import tasks
import server/scenarios
import server/test_db
import ./helpers { new_board, person, with_server }

with scenarios

test "combining keeps the order of each column's cards, and leaves other boards alone" {
  with_server(() => {
    ann = person("ann")
    (europe, asia) = (new_board(ann, "Europe"), new_board(ann, "Asia"))
    (a, x) = (europe.add("a", europe.to_do), europe.add("x", europe.doing))
    (b, y) = (europe.add("b", europe.to_do), europe.add("y", europe.doing))
    for task in [x, a, y, b] { asia.share(task, asia.doing) }
    _ = europe.move(y, europe.doing, before: x)

    expect europe.combine(europe.doing, into: europe.to_do).status() == 204
    expect europe.column_names() == ["To do", "Done"]
    expect europe.picture() == "[a b y x] []" and asia.picture() == "[] [x a y b] []"
  })
}

test "combining into the finished column finishes its tasks, in each board's own order" {
  with_server(() => {
    ann = person("ann")
    (europe, asia) = (new_board(ann, "Europe"), new_board(ann, "Asia"))
    ids = ["a", "b", "c"].map(title => europe.add(title, europe.doing))
    asia.share(ids[2], asia.doing)
    asia.share(ids[0], asia.doing)
    asia.share(ids[1], asia.to_do)
    for board in [europe, asia] { _ = board.add("z", board.done) }

    expect europe.combine(europe.doing, into: europe.done).status() == 204
    expect europe.picture() == "[] [z a b c]" and asia.picture() == "[] [] [z b c a]"
    for id in ids {
      expect ann.get("/tasks/{id}").json_at("is_finished") == "true"
    }
  })
}

test "combining leaves a board its finished column and an open one" {
  with_server(() => {
    ann = person("ann")
    (europe, asia) = (new_board(ann, "Europe"), new_board(ann, "Asia"))
    expect europe.combine(europe.doing, into: europe.doing).status() == 400
    expect europe.combine(europe.doing, into: asia.doing).status() == 404
    expect europe.combine(europe.done, into: europe.doing).text_at("code") == "finished_column"
    expect europe.combine(europe.to_do, into: europe.doing).status() == 204
    expect europe.combine(europe.doing, into: europe.done).text_at("code") == "last_open_column"
  })
}

test "a card that's moved into a column as it's being combined isn't lost" {
  with_server(() => {
    board = new_board(person("ann"), "Europe")
    task = board.add("a", board.done)
    (moved, combined) = simulate(
      only: [],
      () => tasks.all(
        () => board.move(task, board.doing).status(),
        () => board.combine(board.doing, into: board.to_do).status(),
      ),
    )
    expect combined == 204
    expect "{moved}: {board.picture()}" is "200: [a] []" | "404: [] [a]"
  })
}

// Boards 1 and 2 have columns 1 to 3 and 4 to 6, and share 450 tasks, which is
// more than two batches. Board 1 has them all in its Doing. Board 2 has them backward, with the
// even ones in its To do and the odd ones in its Doing.
const many_shared_tasks: Sql = """
  with made as (
    insert into task (title, description, is_finished, home_board_id)
    select 't', '', false, 1 from generate_series(1, 450) returning id)
  insert into card (task_id, board_id, column_id, is_finished, position)
  select id, 1, 2, false, id from made union all select id, 2, 4 + id % 2, false, 451 - id from made
  """

fn stored_order(column: Int) -> List<Int> {
  rows = test_db.rows("select task_id from card where column_id = {column} order by position")
  rows.filter_map(cells => cells[0]?.to_int())
}

test "hundreds of tasks that are finished together keep each board's own order" {
  with_server(() => {
    ann = person("ann")
    (europe, asia) = (new_board(ann, "Europe"), new_board(ann, "Asia"))
    with db.Pool = db.new_pool(), db.Db = test_db.of_scene() {
      _ = db.execute("{many_shared_tasks}")
    }

    on_europe = stored_order(europe.doing)
    on_asia = stored_order(asia.to_do) + stored_order(asia.doing)
    expect on_europe.size == 450 and on_asia.size == 450

    expect europe.combine(europe.doing, into: europe.done).status() == 204
    expect stored_order(europe.done) == on_europe and stored_order(asia.done) == on_asia
  })
}
