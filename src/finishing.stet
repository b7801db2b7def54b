// Finishing and reopening a task, which happens on all of its boards at once.
import sql { Row }
import server/db { Tx }
import server/row_ids { Id }
import ./access { Boards, CardPosition, Columns, SeenTasks, Tasks }
import ./cards { Card }

// Finishes or reopens the tasks. On each board, their cards go to the end of the finished column or
// the first open one, in the order that they had on that board. A task that's already in that state
// stays where it is.
pub fn set_finished(edit tx: Tx, batches: [SeenTasks], is_finished: Bool) {
  var moving = List<CardPosition>(), landings = Map<Id<Boards>, Landing>()
  for seen in batches {
    changed = tx.execute_and_count("""
      update {seen.tasks()} set is_finished = {is_finished} where is_finished <> {is_finished}
      """)
    if changed == 0 { continue }

    moving.append(cards_to_move(edit tx, seen, is_finished))
    for landing in find_landings(edit tx, seen, is_finished) {
      landings[landing.board_id] = landing
    }
  }

  // A board's order spans the batches, so no card is moved until they've all been read.
  landed = land(moving, landings, is_finished)
  for seen in batches {
    // Each of these cards exists, so this only updates.
    _ = tx.insert_all(seen.cards(), seen.ids.flat_map(id => copy landed.get(id) else []), """
      (task_id, board_id) do update
      set column_id = excluded.column_id, is_finished = excluded.is_finished,
        position = excluded.position
      """)
  }
}

fn cards_to_move(edit tx: Tx, seen: SeenTasks, is_finished: Bool) -> List<CardPosition> {
  tx.all<CardPosition>("""
    select * from {seen.card_positions()} card where is_finished = {not is_finished}
    """)
}

data Landing is Row { board_id: Id<Boards>, column_id: Id<Columns>, last_position: Int }

// For each of the tasks' boards, the end of its finished column, or else of its first open one.
fn find_landings(edit tx: Tx, seen: SeenTasks, is_finished: Bool) -> List<Landing> {
  tx.all<Landing>("""
    select distinct on (board_id) board_id, id as column_id, last_position
    from {seen.column_ends()} column_end where is_finished = {is_finished}
    order by board_id, position
    """)
}

// Returns each task's cards as they'll be once they've moved.
fn land(
  take moving: List<CardPosition>,
  take landings: Map<Id<Boards>, Landing>,
  is_finished: Bool,
) -> Map<Id<Tasks>, List<Card>> {
  moving.sort_by(card => (card.column_position, card.position))
  var landed = Map<Id<Tasks>, List<Card>>()
  for card in moving {
    edit landing = landings[card.board_id]
    landing.last_position += 1
    landed.get_or_insert(card.task_id, []).push(Card {
      task_id: card.task_id,
      board_id: card.board_id,
      column_id: landing.column_id,
      is_finished,
      position: landing.last_position,
    })
  }

  landed
}
