// A card is a task's place on one board: a column, and a position among that column's cards.
import sql { Row }
import server/db { Page, Tx }
import server/http
import server/row
import server/row_ids { Id }
import server/verbs { Verbs }
import ./access { Columns, Member, Tasks, Viewer }
import ./columns { Column }
import ./sizes { Paging, Quota }
import ./task_view { TaskView }

pub fn add_routes(edit router: http.Router<Text>) {
  router.query("GET /boards/:board/columns/:column/cards", list_cards)
}

data Slot is Row { task_id: Id<Tasks>, position: Int }

fn list_cards(member: Member, edit tx: Tx, column: Id<Columns>, paging: Paging) -> Page<TaskView> {
  _ = columns.find(edit tx, member, column)
  slots = tx.page<Slot>(member.cards().where("column_id = {column}"), "position", paging.page())
  seen = member.see(edit tx, slots.items.map(slot => slot.task_id))
  Page { items: task_view.all(edit tx, seen), next: slots.next }
}

// Gives the viewer's task a card at the end of one of the member's columns.
pub fn append(edit tx: Tx, member: Member, viewer: Viewer, column: Column) {
  cards = member.cards()
  Quota.cards_per_board.check_room(row.required(tx.one<Int>("select count(*) from {cards}")))
  last = tx.one<Int>("select coalesce(max(position), 0) from {cards} where column_id = {column.id}")
  position = row.required(last) + 1
  tx.execute("""
    insert into {cards} (board_id, task_id, column_id, is_finished, position)
    values ({member.board_id}, {viewer.task_id}, {column.id}, {column.is_finished}, {position})
    """)
}
