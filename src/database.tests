// No route should send these writes. If one ever does, the database has to refuse it.
import error
import sql
import server/scenarios
import server/test_db
import ./company { set_up }
import ./helpers { answer, assign, new_board, person, with_server }

with scenarios

// Returns the reason that the database gives for refusing the statement.
fn refusal(statement: sql.Statement) -> Text {
  with db.Pool = db.new_pool(), db.Db = test_db.of_scene() {
    _ = db.execute(statement) catch e { return "{e.detail()}" }
  }

  "it was saved"
}

test "the database refuses each write that would break a rule" {
  with_server(() => {
    // Board 1 has columns 1 to 3, and board 2 has 4 to 6. Task 1 is on both, and task 2 on board 1.
    (ann, bo) = (person("ann"), person("bo"))
    (europe, asia) = (new_board(ann, "Europe"), new_board(ann, "Asia"))
    task = europe.add("shared", europe.to_do)
    _ = europe.add("local", europe.to_do)
    asia.share(task, asia.to_do)
    asia.admit(bo)
    assign(task, [bo])

    expect refusal("""
      insert into card (task_id, board_id, column_id, is_finished, position) values (1, 1, 2, false, 1)
      """)
      .contains("once_per_board")
    expect refusal("update card set position = 1").contains("card_order")

    expect refusal("update task set is_finished = true").contains("card_agrees_with_task")
    expect refusal("update card set column_id = 6, is_finished = true where board_id = 2")
      .contains("card_agrees_with_task")
    expect refusal("update card set column_id = 6 where board_id = 2")
      .contains("card_agrees_with_column")
    expect refusal("update board_column set is_finished = true where id = 2")
      .contains("one_finished_column")
    expect refusal("delete from board_column where id = 3").contains("board_has_open_and_finished")

    expect refusal("delete from task where id = 1").contains("assignee_with_access_stays")
    expect refusal("delete from task where id = 2").contains("card_agrees_with_task")
    expect refusal("delete from board where id = 1").contains("card_agrees_with_column")
    expect refusal("delete from card where board_id = 1").contains("task_is_on_its_home")

    expect refusal("insert into assignee (task_id, account_id) values (2, 3)")
      .contains("assignee_sees_task")
    expect refusal("delete from card where board_id = 2").contains("assignee_sees_task")
    expect refusal("delete from membership where role = 'member'").contains("assignee_sees_task")
    expect refusal("update assignee set task_id = 2").contains("assignee_sees_task")
    expect refusal("update card set task_id = 2 where board_id = 2").contains("assignee_sees_task")
    expect refusal("update membership set account_id = 1 where role = 'member'")
      .contains("assignee_sees_task")
    expect refusal("delete from assignee").contains("assignee_with_access_stays")
    expect refusal("update membership set role = 'member'").contains("needs an admin")

    expect refusal("update account set token_hash = sha256('spare') where id = 1")
      .contains("admin_has_no_token")
  })
}

test "breaking a rule about assignees is reported as the server's fault" {
  with_server(() => {
    ann = person("ann")
    board = new_board(ann, "Europe")
    assign(board.add("a", board.to_do), [ann])
    with db.Pool = db.new_pool(), db.Db = test_db.of_scene() {
      expect db.execute("delete from assignee") fails error.Error { status: 500, .. }
      expect db.execute("update assignee set account_id = 1") fails error.Error { status: 500, .. }
    }
  })
}

test "the database refuses to change an offer that has ended" {
  with_server(() => {
    cast = set_up()
    expect answer(cast.cy, cast.offer(cast.bo, cast.africa), "decline").status() == 204
    for state in ["waiting", "accepted"] {
      expect refusal("update offer set state = {state}").contains("offer_ends_once")
    }
  })
}

test "the database refuses to delete the only board that lets an assignee see their task" {
  with_server(() => {
    (ann, bo) = (person("ann"), person("bo"))
    (europe, asia) = (new_board(ann, "Europe"), new_board(ann, "Asia"))
    task = europe.add("shared", europe.to_do)
    asia.share(task, asia.to_do)
    asia.admit(bo)
    assign(task, [bo])

    expect refusal("""
      with removed as (delete from card where board_id = 2) delete from board where id = 2
      """)
      .contains("assignee_sees_task")
  })
}
