// The routes for a board as a whole.
import json { Json }
import sql { Row }
import server/db { Page, Tx }
import server/http { Created }
import server/row
import server/row_ids { Id }
import server/verbs { Verbs }
import ./access { Admin, BoardRole, Boards, Colleague, Credential, Listing, Member }
import ./columns { Column }
import ./sizes { Name, Paging, Quota }

pub fn add_routes(edit router: http.Router<Credential>) {
  router.query("GET /boards", list_boards)
  router.change("POST /boards", add_board)
  router.query("GET /boards/:board", show_board)
  router.change("PATCH /boards/:board", edit_board)
  router.query("GET /directory", list_directory)
}

data Board is Json, Row { id: Id<Boards>, name: Text, takes_offers: Bool }

fn list_boards(caller: Colleague, edit tx: Tx, paging: Paging) -> Page<Board> {
  tx.page<Board>(access.boards_of(caller), "id", paging.page())
}

fn list_directory(_: Colleague, edit tx: Tx, paging: Paging) -> Page<Listing> {
  tx.page<Listing>(access.directory(), "id", paging.page())
}

data BoardView is Json {
  id: Id<Boards>,
  name: Text,
  takes_offers: Bool,
  my_role: BoardRole,
  columns: List<Column>,
}

fn show_board(member: Member, edit tx: Tx) -> BoardView {
  board = row.required(tx.one<Board>("select * from {member.board()}"))
  BoardView {
    id: member.board_id,
    name: board.name,
    takes_offers: board.takes_offers,
    my_role: member.role,
    columns: columns.in_order(edit tx, member),
  }
}

data Naming is Json { name: Name }

fn add_board(caller: Colleague, edit tx: Tx, new: Naming) -> Created<BoardView> {
  Quota.boards_per_creator.check_room(access.count_boards_made_by(edit tx, caller))
  admin = access.create_board(edit tx, caller, new.name)
  columns.add_starting_columns(edit tx, admin)
  Created(show_board(admin.member, edit tx))
}

data Settings is Json, Row { name: Name, takes_offers: Bool }

fn edit_board(admin: Admin, edit tx: Tx, patch: http.Patch<Settings>) -> BoardView {
  board = admin.board()
  new = patch.applied_to(row.required(tx.one<Settings>("select name, takes_offers from {board}")))
  tx.must_change("update {board} set name = {new.name}, takes_offers = {new.takes_offers}")
  show_board(admin.member, edit tx)
}
