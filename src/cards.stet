// A card is a task's place on one board: a column, and a position among that column's cards.
import error
import json { Json }
import sql { Row }
import server/db { Page, Tx }
import server/http { Created }
import server/row
import server/row_ids { Id }
import server/verbs { Verbs }
import ./access { Boards, Cards, Columns, Credential, Member, Tasks, Viewer }
import ./columns { Column }
import ./finishing
import ./lapsing
import ./ordering { Slot }
import ./sizes { Paging, Quota }
import ./task_view { TaskView }

pub fn add_routes(edit router: http.Router<Credential>) {
  router.query("GET /boards/:board/columns/:column/cards", list_cards)
  router.change("POST /boards/:board/cards", share_task)
  router.change("POST /boards/:board/cards/:task/move", move_card)
}

data Entry is Row { task_id: Id<Tasks>, position: Int }

fn list_cards(member: Member, edit tx: Tx, column: Id<Columns>, paging: Paging) -> Page<TaskView> {
  _ = columns.find(edit tx, member, column)
  entries = tx.page<Entry>(member.cards().where("column_id = {column}"), "position", paging.page())
  seen = member.see(edit tx, entries.items.map(entry => entry.task_id))
  Page { items: task_view.all(edit tx, seen), next: entries.next }
}

data Sharing is Json { task_id: Id<Tasks>, column_id: Id<Columns>? = none }

// Puts a task that the member sees on another board on this one too.
fn share_task(member: Member, edit tx: Tx, sharing: Sharing) -> Created<TaskView> {
  viewer = member.as_viewer(edit tx, sharing.task_id)
  share(edit tx, member, viewer, sharing.column_id)
  Created(task_view.one(edit tx, viewer))
}

// Puts the viewer's task on the member's board, in the chosen column or else the first that suits.
pub fn share(edit tx: Tx, member: Member, viewer: Viewer, chosen: Id<Columns>?) {
  // It only succeeds once the card is added, and offers are looked at after that.
  claim before lapsing.lapse_stale_offers(_, _) { append(_, member, viewer, _) returned _ }
  claim if succeeds { lapsing.lapse_stale_offers(_, viewer.task()) returned _ }

  task = task_view.one(edit tx, viewer)
  if task.is_on(member.board_id) {
    fail error.conflict("The task is already on this board.", code: "already_on_board")
  }

  Quota.boards_per_task.check_room(task.cards.size)
  column = columns.chosen_or_first(edit tx, member, chosen, task.is_finished)
  if column.is_finished != task.is_finished {
    fail error.conflict("Sharing a task can't finish or reopen it.", code: "wrong_column")
  }

  append(edit tx, member, viewer, column)
  lapsing.lapse_stale_offers(edit tx, viewer.task())
}

// Gives the viewer's task a card at the end of one of the member's columns.
pub fn append(edit tx: Tx, member: Member, viewer: Viewer, column: Column) {
  cards = member.cards()
  Quota.cards_per_board.check_room(row.required(tx.one<Int>("select count(*) from {cards}")))
  last = tx.one<Int>("select coalesce(max(position), 0) from {cards} where column_id = {column.id}")
  position = row.required(last) + 1
  tx.execute("""
    insert into {cards} (board_id, task_id, column_id, is_finished, position)
    values ({member.board_id}, {viewer.task_id}, {column.id}, {column.is_finished}, {position})
    """)
}

data Move is Json { column_id: Id<Columns>, before: Id<Tasks>? = none }

// A move into or out of the finished column finishes or reopens the task on every board.
fn move_card(member: Member, edit tx: Tx, task: Id<Tasks>, move: Move) -> TaskView {
  // The chosen column is saved in the order that it had, with the task where it was asked for.
  claim if succeeds {
    last columns.find(_, _, move.column_id) returned chosen
      and last in_order(_, _, chosen) returned was
      and last arrange(_, _, chosen, saved, some(task)) returned _
      and ordering.place(was, task, move.before) == some(saved)
  }

  viewer = member.as_viewer(edit tx, task)
  if not task_view.one(edit tx, viewer).is_on(member.board_id) { fail error.not_found() }
  column = columns.find(edit tx, member, move.column_id)
  placed = ordering.place(in_order(edit tx, member, column), task, move.before)
  order = error.check_field("before", placed, "must be another task in that column")

  finishing.set_finished(edit tx, [viewer.task()], column.is_finished)
  arrange(edit tx, member, column, order, moved: task)
  task_view.one(edit tx, viewer)
}

// Returns the column's tasks, from top to bottom.
pub fn in_order(edit tx: Tx, member: Member, column: Column) -> List<Id<Tasks>> {
  cards = member.cards().where("column_id = {column.id}")
  tx.all<Id<Tasks>>("select task_id from {cards} order by position")
}

fn slots(edit tx: Tx, member: Member, column: Column) -> List<Slot<Id<Tasks>>> {
  cards = member.cards().where("column_id = {column.id}")
  tx.all<Slot<Id<Tasks>>>("select task_id as id, position from {cards}")
}

pub data Card is Row {
  task_id: Id<Tasks>,
  board_id: Id<Boards>,
  column_id: Id<Columns>,
  is_finished: Bool,
  position: Int,
}

// Makes `order` the whole of the column. Each of its tasks has to have a card on the board already.
// Those that are in the column keep their order, apart from `moved`.
pub fn arrange(edit tx: Tx, member: Member, column: Column, order: [Id<Tasks>], moved: Id<Tasks>?) {
  // It writes just the positions that `renumber` works out from those in the column.
  claim if succeeds {
    last slots(_, _, column) returned saved
      and last db.Tx.insert_all<Cards, sql.Everyone, Card>(_, _, written, _) returned _
      and written.map(card => Slot { id: card.task_id, position: card.position })
        == ordering.renumber(order, saved, moved)
      and every card in written { card.column_id == column.id }
  }

  changed = ordering.renumber(order, slots(edit tx, member, column), moved).map(slot => Card {
    task_id: slot.id,
    board_id: member.board_id,
    column_id: column.id,
    is_finished: column.is_finished,
    position: slot.position,
  })

  _ = tx.insert_all(member.cards(), changed, """
    (task_id, board_id) do update set column_id = excluded.column_id, position = excluded.position
    """)
}
