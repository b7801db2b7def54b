// A board's columns. Exactly one is its finished column, and the others are called open.
import error
import json { Json }
import sql { Row }
import server/db { Tx }
import server/http { Created }
import server/row
import server/row_ids { Id }
import server/verbs { Verbs }
import ./access { Admin, Columns, Credential, Member }
import ./ordering { Slot }
import ./sizes { Name, Quota }

pub fn add_routes(edit router: http.Router<Credential>) {
  router.change("POST /boards/:board/columns", add_column)
  router.change("PATCH /boards/:board/columns/:column", rename_column)
  router.change("POST /boards/:board/columns/:column/move", move_column)
}

pub data Column is Json, Row { id: Id<Columns>, name: Text, is_finished: Bool }

pub fn in_order(edit tx: Tx, member: Member) -> List<Column> {
  tx.all<Column>("select * from {member.columns()} order by position")
}

// Fails with 404 unless the column is on the member's board.
pub fn find(edit tx: Tx, member: Member, id: Id<Columns>) -> Column {
  error.found(tx.find<Column>(member.columns(), id))
}

// Like `find`, but fails with 409 if the board can't do without the column.
pub fn find_removable(edit tx: Tx, member: Member, id: Id<Columns>) -> Column {
  column = find(edit tx, member, id)
  if column.is_finished {
    fail error.conflict("A board needs its finished column.", code: "finished_column")
  }

  if in_order(edit tx, member).count(other => not other.is_finished) == 1 {
    fail error.conflict("A board needs an open column.", code: "last_open_column")
  }

  column
}

// Returns the column that the caller chose, or else the board's first of the given kind.
pub fn chosen_or_first(
  edit tx: Tx,
  member: Member,
  chosen: Id<Columns>?,
  is_finished: Bool,
) -> Column {
  if chosen is some(id) { return find(edit tx, member, id) }
  columns = in_order(edit tx, member)
  columns.first_where(column => column.is_finished == is_finished)
    else panic("the database keeps an open and a finished column on every board")
}

pub fn add_starting_columns(edit tx: Tx, admin: Admin) {
  _ = append(edit tx, admin, "To do", is_finished: false)
  _ = append(edit tx, admin, "Doing", is_finished: false)
  _ = append(edit tx, admin, "Done", is_finished: true)
}

fn append(edit tx: Tx, admin: Admin, name: Str, is_finished: Bool) -> Column {
  columns = admin.columns()
  position = row.required(tx.one<Int>("select coalesce(max(position), 0) + 1 from {columns}"))
  added = tx.execute_one<Column>("""
    insert into {columns} (board_id, name, is_finished, position)
    values ({admin.member.board_id}, {name}, {is_finished}, {position}) returning *
    """)
  row.required(added)
}

data Naming is Json { name: Name }

fn add_column(admin: Admin, edit tx: Tx, new: Naming) -> Created<Column> {
  Quota.columns_per_board.check_room(in_order(edit tx, admin.member).size)
  Created(append(edit tx, admin, new.name, is_finished: false))
}

fn rename_column(admin: Admin, edit tx: Tx, column: Id<Columns>, new: Naming) -> Column {
  tx.must_change("update {admin.columns()} set name = {new.name} where id = {column}")
  find(edit tx, admin.member, column)
}

data Move is Json { before: Id<Columns>? = none }

fn move_column(admin: Admin, edit tx: Tx, column: Id<Columns>, move: Move) {
  // It writes each position that `renumber` works out for the move, and no other.
  claim if succeeds {
    last slots returned was
      and ordering.place(was.map(slot => slot.id), column, move.before) is some(moved)
      and every slot in ordering.renumber(moved, was, column) {
        save_position(_, _, slot) returned _
      }
  }

  claim before save_position(_, _, slot) {
    last slots returned was
      and ordering.place(was.map(other => other.id), column, move.before) is some(moved)
      and ordering.renumber(moved, was, column).has(slot)
  }

  saved = slots(edit tx, admin.member)
  ids = saved.map(slot => slot.id)
  if not ids.has(column) { fail error.not_found() }
  placed = ordering.place(ids, column, move.before)
  order = error.check_field("before", placed, "must be another of this board's columns")
  for slot in ordering.renumber(order, saved, column) { save_position(edit tx, admin, slot) }
}

// Returns the positions of the board's columns, lowest first.
fn slots(edit tx: Tx, member: Member) -> List<Slot<Id<Columns>>> {
  tx.all<Slot<Id<Columns>>>("select id, position from {member.columns()} order by position")
}

fn save_position(edit tx: Tx, admin: Admin, slot: Slot<Id<Columns>>) {
  tx.must_change("update {admin.columns()} set position = {slot.position} where id = {slot.id}")
}
