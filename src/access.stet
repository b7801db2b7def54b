// Who is calling, and which rows they may reach. A statement takes each table from one of these
// functions, already narrowed to the caller's rows, so a handler can't forget to do that.

import error
import json { Json }
import keys
import sql { Row }
import server/auth
import server/db { Tx }
import server/http { SignedIn, Staff }
import server/row
import server/row_ids { Id }
import server/tables
import server/verbs

// ## Accounts

// In order of rank, since the library knows a role by its number.
pub type Role = member | staff
pub Role is Json
pub Role is Row

// The first migration adds this account, which is staff.
const admin_id: Str = "1"

data TokenOwner is Row { id: Int, role: Role }

// The admin's token is a setting. Every other is stored, as its hash.
pub fn sign_in(request: http.SignInRequest, admin_token: keys.Key) -> auth.SignIn<Text> {
  proof = auth.verify_key("ADMIN_TOKEN", request.bearer(), admin_token) catch e {
    return auth.key_unavailable(e)
  }

  if proof is not none {
    return auth.by_proof_lookup(proof, _ => :found(copy admin_id, Int(Role.staff)))
  }

  auth.by_hash(request.bearer(), hash => {
    owner = Accounts.whole().find_by_token<TokenOwner>("token_hash", hash) else return :unknown
    :found("{owner.id}", Int(owner.role))
  })
}

pub type Accounts {}

Accounts is tables.Unowned {
  name = "account"
  Public = Person
}

pub Accounts is row_ids.Table {
  Key = Int
  fn column() -> row_ids.Column { Accounts.whole().ids_in("id") }
}

// What everyone who is signed in may know of an account.
pub data Person is Json, Row { id: Id<Accounts>, name: Text }

pub fn people() -> sql.Rows<Person> { Accounts.readable() }

pub fn accounts_for_staff(staff: Staff<Text>) -> sql.Writable<Accounts, sql.Everyone> {
  Accounts.whole().for_staff(staff)
}

pub fn account_id(caller: SignedIn<Text>) -> Id<Accounts> {
  Id<Accounts>(caller.id.to_int() else panic("sign_in names each caller by their account's id"))
}

// ## Boards
// A board isn't one of the library's tenants, since those never share a row and boards share tasks.

pub type Boards {}

Boards is tables.Shared {
  name = "board"
  fixed = ["created_by"]
}

pub Boards is row_ids.Table {
  Key = Int
  fn column() -> row_ids.Column { Boards.whole().ids_in("id") }
}

pub type Memberships {}

Memberships is tables.Shared {
  name = "membership"
  fixed = ["board_id", "account_id"]
}

// In order of rank.
pub type BoardRole = member | admin
pub BoardRole is Json
pub BoardRole is Row

// A caller who belongs to the board in the path. Anyone else gets 404, as if it didn't exist.
pub check Member { pub account_id: Id<Accounts>, pub board_id: Id<Boards>, pub role: BoardRole }

pub data OnBoard { board: Id<Boards> }

pub Member is verbs.Caller<Text> {
  checks = ["board member"]

  fn admit(take by: SignedIn<Text>, given: OnBoard, edit tx: Tx) -> Member {
    find_member(edit tx, account_id(by), given.board)
  }
}

fn find_member(edit tx: Tx, account: Id<Accounts>, board_id: Id<Boards>) -> Member {
  role = error.found(tx.one<BoardRole>("""
    select role from {Memberships.rows()} where board_id = {board_id} and account_id = {account}
    """))
  Member { account_id: account, board_id, role }
}

// A member who runs the board. Its other members get 403.
pub check Admin { pub member: Member }

pub Admin is verbs.Caller<Text> {
  checks = ["board member", "board admin"]

  fn admit(take by: SignedIn<Text>, given: OnBoard, edit tx: Tx) -> Admin {
    find_member(edit tx, account_id(by), given.board).as_admin()
  }
}

fn Member.as_admin(self) -> Admin {
  if @role is not :admin { fail error.forbidden("Only the board's admins may do that.") }
  Admin { member: self }
}

pub fn Member.board(self) -> sql.Rows<Boards> {
  Boards.rows().where("id = {@board_id}").read_only()
}

pub fn Admin.board(self) -> sql.Writable<Boards, sql.Everyone> {
  Boards.rows().where("id = {@member.board_id}")
}

pub fn Member.memberships(self) -> sql.Rows<Memberships> {
  Memberships.rows().where("board_id = {@board_id}").read_only()
}

pub fn Admin.memberships(self) -> sql.Writable<Memberships, sql.Everyone> {
  Memberships.rows().restrict_to("board_id = {@member.board_id}")
}

// Anyone may leave, but only an admin may remove someone else.
pub fn Member.end_membership(self, account: Id<Accounts>) -> sql.Statement {
  if account != @account_id { _ = @as_admin() }
  "delete from {Memberships.rows()} where board_id = {@board_id} and account_id = {account}"
}

pub fn boards_of(caller: SignedIn<Text>) -> sql.Rows<Boards> {
  mine = Memberships.rows().where("account_id = {account_id(caller)}")
  Boards.rows().where("id in (select membership.board_id from {mine})").read_only()
}

pub fn count_boards_made_by(edit tx: Tx, caller: SignedIn<Text>) -> Int {
  made = Boards.rows().where("created_by = {account_id(caller)}")
  row.required(tx.one<Int>("select count(*) from {made}"))
}

// Adds a board, with the caller as its first admin.
pub fn create_board(edit tx: Tx, caller: SignedIn<Text>, name: Str) -> Admin {
  creator = account_id(caller)
  board_id = row.required(tx.execute_one<Id<Boards>>("""
    insert into {Boards.rows()} (name, created_by) values ({name}, {creator}) returning id
    """))
  tx.execute("""
    insert into {Memberships.rows()} (board_id, account_id, role)
    values ({board_id}, {creator}, 'admin')
    """)
  Admin { member: Member { account_id: creator, board_id, role: :admin } }
}

// ## Columns

pub type Columns {}

Columns is tables.Shared {
  name = "board_column"
  fixed = ["board_id", "is_finished"]
}

pub Columns is row_ids.Table {
  Key = Int
  fn column() -> row_ids.Column { Columns.whole().ids_in("id") }
}

pub fn Member.columns(self) -> sql.Rows<Columns> {
  Columns.rows().where("board_id = {@board_id}").read_only()
}

pub fn Admin.columns(self) -> sql.Writable<Columns, sql.Everyone> {
  Columns.rows().restrict_to("board_id = {@member.board_id}")
}
