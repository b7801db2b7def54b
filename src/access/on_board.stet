// What a board's members may reach, and what its admins may.
part of access

// In order of rank.
pub type BoardRole = member | admin
pub BoardRole is Json
pub BoardRole is Row

// A caller who belongs to the board in the path. Anyone else gets 404, as if it didn't exist.
pub check Member { pub account_id: Id<Accounts>, pub board_id: Id<Boards>, pub role: BoardRole }

pub data OnBoard { board: Id<Boards> }

pub Member is verbs.Caller<Credential> {
  checks = ["board member"]

  fn admit(take by: SignedIn<Credential>, given: OnBoard, edit tx: Tx) -> Member {
    take_turn(edit tx, by.id)
    find_member(edit tx, by.id.account_id, given.board)
  }
}

fn find_member(edit tx: Tx, account: Id<Accounts>, board_id: Id<Boards>) -> Member {
  Member { account_id: account, board_id, role: error.found(role_on(edit tx, account, board_id)) }
}

fn role_on(edit tx: Tx, account: Id<Accounts>, board_id: Id<Boards>) -> BoardRole? {
  tx.one<BoardRole>("""
    select role from {Memberships.rows()} where board_id = {board_id} and account_id = {account}
    """)
}

pub fn Member.board(self) -> sql.Rows<Boards> {
  Boards.rows().where("id = {@board_id}").read_only()
}

pub fn Member.memberships(self) -> sql.Rows<Memberships> {
  Memberships.rows().where("board_id = {@board_id}").read_only()
}

pub fn Member.columns(self) -> sql.Rows<Columns> {
  Columns.rows().where("board_id = {@board_id}").read_only()
}

pub fn Member.cards(self) -> sql.Writable<Cards, sql.Everyone> {
  Cards.rows().restrict_to("board_id = {@board_id}")
}

// What someone may have on a task that lasts only while they have access to it.
pub type Stake = assignment | waiting_offer

data StakedTask is Row { task_id: Id<Tasks> }

pub fn Member.cards_with_stake(self, account: Id<Accounts>, stake: Stake) -> sql.Rows<Cards> {
  theirs: sql.Rows<StakedTask> = match stake {
    :assignment => "select task_id from {Assignees.rows()} where account_id = {account}"
    :waiting_offer =>
      "select task_id from {Offers.rows()} where offered_by = {account} and state = 'waiting'"
  }

  @cards()
    .where("exists (select 1 from {theirs} stake where stake.task_id = card.task_id offset 0)")
    .read_only()
}

fn offers_waiting_at(board: Id<Boards>) -> sql.Rows<Offers> {
  Offers.rows().where("board_id = {board} and state = 'waiting'").read_only()
}

pub fn Member.offers_waiting_at_board(self) -> sql.Rows<Offers> { offers_waiting_at(@board_id) }

// Anyone may leave, but only an admin may remove someone else.
pub fn Member.end_membership(self, account: Id<Accounts>) -> sql.Statement {
  claim succeeds == (account == @account_id or @role is :admin)

  if account != @account_id { _ = @as_admin() }
  "delete from {Memberships.rows()} where board_id = {@board_id} and account_id = {account}"
}

// Adds a task whose home is this board. It needs a card here before the transaction can commit.
pub fn Member.create_task(
  self,
  edit tx: Tx,
  title: Str,
  description: Str,
  is_finished: Bool,
) -> Viewer {
  task_id = tx.execute_one<Id<Tasks>>("""
    insert into {Tasks.rows()} (title, description, is_finished, home_board_id)
    values ({title}, {description}, {is_finished}, {@board_id}) returning id
    """)
  Viewer { account_id: @account_id, task_id: row.required(task_id) }
}

// A member who runs the board. Its other members get 403.
pub check Admin { pub member: Member }

pub Admin is verbs.Caller<Credential> {
  checks = ["board member", "board admin"]

  fn admit(take by: SignedIn<Credential>, given: OnBoard, edit tx: Tx) -> Admin {
    claim if succeeds {
      result.member.role is :admin and result.member.board_id == given.board
    }

    take_turn(edit tx, by.id)
    find_member(edit tx, by.id.account_id, given.board).as_admin()
  }
}

fn Member.as_admin(self) -> Admin {
  claim fails == (@role is not :admin)

  if @role is not :admin { fail error.forbidden("Only the board's admins may do that.") }
  Admin { member: self }
}

pub fn Admin.board(self) -> sql.Writable<Boards, sql.Everyone> {
  Boards.rows().where("id = {@member.board_id}")
}

pub fn Admin.memberships(self) -> sql.Writable<Memberships, sql.Everyone> {
  Memberships.rows().restrict_to("board_id = {@member.board_id}")
}

pub fn Admin.columns(self) -> sql.Writable<Columns, sql.Everyone> {
  Columns.rows().restrict_to("board_id = {@member.board_id}")
}
