// Finishing and reopening a task, which happens on all of its boards at once.
import server/db { Tx }
import server/http
import server/verbs { Verbs }
import ./access { Credential, SeenTasks, Viewer }
import ./task_view { TaskView }

pub fn add_routes(edit router: http.Router<Credential>) {
  router.change("POST /tasks/:task/finish", finish_task)
  router.change("POST /tasks/:task/reopen", reopen_task)
}

fn finish_task(viewer: Viewer, edit tx: Tx) -> TaskView {
  set_finished(edit tx, viewer.task(), true)
  task_view.one(edit tx, viewer)
}

fn reopen_task(viewer: Viewer, edit tx: Tx) -> TaskView {
  set_finished(edit tx, viewer.task(), false)
  task_view.one(edit tx, viewer)
}

// Finishes or reopens the tasks. On each board, their cards go to the end of the finished column or
// the first open one, in the order that they had on that board. A task that's already in that state
// stays where it is.
pub fn set_finished(edit tx: Tx, seen: SeenTasks, is_finished: Bool) {
  changed = tx.execute_and_count("""
    update {seen.tasks()} set is_finished = {is_finished} where is_finished <> {is_finished}
    """)
  if changed == 0 { return }

  // Each of these cards exists, so this only updates. An `update` of a caller's rows can't join.
  tx.execute("""
    insert into {seen.cards()} (task_id, board_id, column_id, is_finished, position)
    select card.task_id, card.board_id, landing.column_id, {is_finished}::boolean,
      landing.last_position + row_number() over (
        partition by card.board_id order by origin.position, card.position)
    from {seen.cards()}
    join {seen.column_positions()} origin on origin.column_id = card.column_id
    join {seen.landings(is_finished)} landing on landing.board_id = card.board_id
    where card.is_finished <> {is_finished}
    on conflict (task_id, board_id) do update
    set column_id = excluded.column_id, is_finished = excluded.is_finished,
      position = excluded.position
    """)
}
