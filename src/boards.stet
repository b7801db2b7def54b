// The routes for a board as a whole.
import json { Json }
import sql { Row }
import server/db { Page, Tx }
import server/http { Created }
import server/row
import server/row_ids { Id }
import server/verbs { Verbs }
import ./access { Admin, BoardRole, Boards, Colleague, Credential, Member }
import ./columns { Column }
import ./sizes { Name, Paging, Quota }

pub fn add_routes(edit router: http.Router<Credential>) {
  router.query("GET /boards", list_boards)
  router.change("POST /boards", add_board)
  router.query("GET /boards/:board", show_board)
  router.change("PATCH /boards/:board", rename_board)
}

data Board is Json, Row { id: Id<Boards>, name: Text }

fn list_boards(caller: Colleague, edit tx: Tx, paging: Paging) -> Page<Board> {
  tx.page<Board>(access.boards_of(caller), "id", paging.page())
}

data BoardView is Json { id: Id<Boards>, name: Text, my_role: BoardRole, columns: List<Column> }

fn show_board(member: Member, edit tx: Tx) -> BoardView {
  name = row.required(tx.one<Text>("select name from {member.board()}"))
  BoardView {
    id: member.board_id,
    name,
    my_role: member.role,
    columns: columns.in_order(edit tx, member),
  }
}

data Naming is Json { name: Name }

fn add_board(caller: Colleague, edit tx: Tx, new: Naming) -> Created<BoardView> {
  Quota.boards_per_creator.check_room(access.count_boards_made_by(edit tx, caller))
  admin = access.create_board(edit tx, caller, new.name)
  columns.add_starting_columns(edit tx, admin)
  Created(show_board(admin.member, edit tx))
}

fn rename_board(admin: Admin, edit tx: Tx, new: Naming) -> BoardView {
  tx.must_change("update {admin.board()} set name = {new.name}")
  show_board(admin.member, edit tx)
}
