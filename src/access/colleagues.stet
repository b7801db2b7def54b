// What anyone who is signed in may reach, and what staff may.
part of access

// Anyone who is signed in.
pub check Colleague { account_id: Id<Accounts> }

pub Colleague is verbs.Caller<Credential> {
  checks = []

  fn admit(take by: SignedIn<Credential>, _: (), edit tx: Tx) -> Colleague {
    take_turn(edit tx, by.id)
    Colleague { account_id: by.id.account_id }
  }
}

// What everyone who is signed in may know of an account.
pub data Person is Json, Row { id: Id<Accounts>, name: Text }

pub fn people() -> sql.Rows<Person> { Accounts.readable() }

pub fn boards_of(caller: Colleague) -> sql.Rows<Boards> {
  mine = Memberships.rows().where("account_id = {caller.account_id}")
  Boards.rows().where("id in (select membership.board_id from {mine})").read_only()
}

// What everyone who is signed in may know of a board that takes offers.
pub data Listing is Json, Row { id: Id<Boards>, name: Text }

pub fn directory() -> sql.Rows<Listing> {
  "select id, name from {Boards.rows()} where takes_offers"
}

pub fn count_boards_made_by(edit tx: Tx, caller: Colleague) -> Int {
  made = Boards.rows().where("created_by = {caller.account_id}")
  row.required(tx.one<Int>("select count(*) from {made}"))
}

// Adds a board, with the caller as its first admin.
pub fn create_board(edit tx: Tx, caller: Colleague, name: Str) -> Admin {
  creator = caller.account_id
  board_id = row.required(tx.execute_one<Id<Boards>>("""
    insert into {Boards.rows()} (name, created_by) values ({name}, {creator}) returning id
    """))
  tx.execute("""
    insert into {Memberships.rows()} (board_id, account_id, role)
    values ({board_id}, {creator}, 'admin')
    """)
  Admin { member: Member { account_id: creator, board_id, role: :admin } }
}

pub fn tasks_assigned_to(caller: Colleague) -> sql.Rows<Tasks> {
  mine = Assignees.rows().where("account_id = {caller.account_id}")
  Tasks.rows().where("id in (select assignee.task_id from {mine})").read_only()
}

pub fn count_offers_waiting_at(edit tx: Tx, board: Listing) -> Int {
  row.required(tx.one<Int>("select count(*) from {offers_waiting_at(board.id)}"))
}

// Staff, who manage the accounts.
pub check Manager { staff: Staff<Credential> }

pub Manager is verbs.Caller<Credential> {
  checks = []

  fn admit(take by: Staff<Credential>, _: (), edit tx: Tx) -> Manager {
    take_turn(edit tx, by.id)
    Manager { staff: by }
  }
}

pub fn Manager.accounts(self) -> sql.Writable<Accounts, sql.Everyone> {
  Accounts.whole().for_staff(@staff)
}
