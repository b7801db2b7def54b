// Finishing and reopening a task, which happens on all of its boards at once.
import server/db { Tx }
import server/http
import server/row_ids { Id }
import server/verbs { Verbs }
import ./access { Boards, Credential, Landing, Origin, SeenTasks, Tasks, Viewer }
import ./cards { Card }
import ./task_view { TaskView }

pub fn add_routes(edit router: http.Router<Credential>) {
  router.change("POST /tasks/:task/finish", finish_task)
  router.change("POST /tasks/:task/reopen", reopen_task)
}

fn finish_task(viewer: Viewer, edit tx: Tx) -> TaskView {
  set_finished(edit tx, [viewer.task()], true)
  task_view.one(edit tx, viewer)
}

fn reopen_task(viewer: Viewer, edit tx: Tx) -> TaskView {
  set_finished(edit tx, [viewer.task()], false)
  task_view.one(edit tx, viewer)
}

// Finishes or reopens the tasks. On each board, their cards go to the end of the finished column or
// the first open one, in the order that they had on that board. A task that's already in that state
// stays where it is.
pub fn set_finished(edit tx: Tx, batches: [SeenTasks], is_finished: Bool) {
  var moving = List<Origin>(), landings = Map<Id<Boards>, Landing>()
  for seen in batches {
    changed = tx.execute_and_count("""
      update {seen.tasks()} set is_finished = {is_finished} where is_finished <> {is_finished}
      """)
    if changed == 0 { continue }

    moving.append(tx.all<Origin>("select * from {seen.origins(not is_finished)} origin"))
    for landing in tx.all<Landing>("select * from {seen.landings(is_finished)} landing") {
      landings[landing.board_id] = landing
    }
  }

  // A board's order spans the batches, so no card is moved until they've all been read.
  landed = land(moving, landings, is_finished)
  for seen in batches {
    // Each of these cards exists, so this only updates.
    _ = tx.insert_all(seen.cards(), seen.ids.flat_map(id => copy landed.get(id) else []), """
      (task_id, board_id) do update
      set column_id = excluded.column_id, is_finished = excluded.is_finished,
        position = excluded.position
      """)
  }
}

// Returns each task's cards as they'll be once they've moved.
fn land(
  take moving: List<Origin>,
  take landings: Map<Id<Boards>, Landing>,
  is_finished: Bool,
) -> Map<Id<Tasks>, List<Card>> {
  moving.sort_by(card => (card.column_position, card.position))
  var landed = Map<Id<Tasks>, List<Card>>()
  for card in moving {
    edit landing = landings[card.board_id]
    landing.last_position += 1
    landed.get_or_insert(card.task_id, []).push(Card {
      task_id: card.task_id,
      board_id: card.board_id,
      column_id: landing.column_id,
      is_finished,
      position: landing.last_position,
    })
  }

  landed
}
