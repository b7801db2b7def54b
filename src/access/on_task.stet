// What the people who see a task may reach, and what the members of its home may.
part of access

// ## Any number of tasks

pub type Batch = List<Id<Tasks>> where it.size <= batch_size

// Tasks that the caller sees, because each is on a board of theirs. A change to a task follows it
// to all of its boards, so this reaches its cards even on those that the caller doesn't belong to.
pub check SeenTasks { account_id: Id<Accounts>, pub ids: Batch }

// Columns or values for `sees`, in a condition on the table T.
type TaskIn<T> {}
type AccountIn<T> {}

// Someone sees a task if they belong to one of its boards.
fn sees<T: sql.Named>(
  account: sql.Fragment<AccountIn<T>>,
  task: sql.Fragment<TaskIn<T>>,
) -> sql.Where<T> {
  """
    exists (
      select 1 from {Cards.rows()} where card.task_id = {task} and exists (
        select 1 from {Memberships.rows()}
        where membership.board_id = card.board_id and membership.account_id = {account} offset 0)
      offset 0)
    """
}

fn sees_all(edit tx: Tx, account: Id<Accounts>, ids: Batch) -> Bool {
  seen = Tasks.rows().where("id = any({ids})").where(sees<Tasks>("{account}", "task.id"))
  row.required(tx.one<Int>("select count(*) from {seen}")) == ids.size
}

// Fails with 404 unless the account sees every one of these tasks.
fn see_as(edit tx: Tx, account: Id<Accounts>, take ids: Batch) -> SeenTasks {
  if not sees_all(edit tx, account, ids) { fail error.not_found() }
  SeenTasks { account_id: account, ids }
}

pub fn see(edit tx: Tx, caller: Colleague, take ids: Batch) -> SeenTasks {
  see_as(edit tx, caller.account_id, ids)
}

pub fn Member.see(self, edit tx: Tx, take ids: Batch) -> SeenTasks {
  see_as(edit tx, @account_id, ids)
}

// Like `see`, for any number of tasks. Call `turn_off_jit` first.
pub fn Member.see_in_batches(self, edit tx: Tx, ids: [Id<Tasks>]) -> List<SeenTasks> {
  var batches = List<SeenTasks>()
  for batch in ids.chunks(batch_size) { batches.push(@see(edit tx, copy batch)) }
  batches
}

// Postgres may otherwise compile a statement for each batch, which takes longer than running it.
// This lasts for the rest of the transaction.
pub fn turn_off_jit(edit tx: Tx) { tx.execute("set local jit = off") }

pub fn SeenTasks.tasks(self) -> sql.Writable<Tasks, sql.Everyone> {
  Tasks.rows().where("id = any({@ids})")
}

pub fn SeenTasks.cards(self) -> sql.Writable<Cards, sql.Everyone> {
  Cards.rows().where("task_id = any({@ids})")
}

pub fn SeenTasks.callers_memberships(self) -> sql.Rows<Memberships> {
  Memberships.rows().where("account_id = {@account_id}").read_only()
}

pub fn SeenTasks.assignees(self) -> sql.Writable<Assignees, sql.Everyone> {
  Assignees.rows().where("task_id = any({@ids})")
}

// The assignees who are on none of their task's boards.
pub fn SeenTasks.assignees_without_access(self) -> sql.Writable<Assignees, sql.Everyone> {
  @assignees().where("not {sees<Assignees>("assignee.account_id", "assignee.task_id")}")
}

pub fn SeenTasks.offers(self) -> sql.Writable<Offers, sql.Everyone> {
  Offers.rows().where("task_id = any({@ids})")
}

pub fn SeenTasks.waiting_offers(self) -> sql.Writable<Offers, sql.Everyone> {
  @offers().where("state = 'waiting'")
}

pub data NamedCard is Row {
  id: Int,
  task_id: Id<Tasks>,
  board_id: Id<Boards>,
  board_name: Text?,
  column_id: Id<Columns>,
  column_name: Text?,
}

// The tasks' cards, with the names that the caller may know. Seeing a task isn't enough for those.
// A column's name is for its board's members, and so is a board's unless it's in the directory.
pub fn SeenTasks.named_cards(self) -> sql.Rows<NamedCard> {
  mine = @callers_memberships()
  """
    select id, task_id, board_id, column_id, (
      select board.name from {Boards.rows()}
      where board.id = card.board_id and (board.takes_offers or exists (
        select 1 from {mine} where membership.board_id = board.id))) as board_name, (
      select board_column.name from {Columns.rows()}
      where board_column.id = card.column_id and exists (
        select 1 from {mine} where membership.board_id = card.board_id)) as column_name
    from {@cards()}
    """
}

// ## The order of the tasks' boards
// These have only ids and positions, but from boards that the caller may not belong to. So
// package.stet keeps them to finishing.stet, which has no handler.

pub data CardPosition is Row {
  task_id: Id<Tasks>,
  board_id: Id<Boards>,
  is_finished: Bool,
  column_position: Int,
  position: Int,
}

// The subquery has to be a lookup, whereas a join could read every card of each column.
pub fn SeenTasks.card_positions(self) -> sql.Rows<CardPosition> {
  """
    select task_id, board_id, is_finished, position, (
      select board_column.position from {Columns.rows()}
      where board_column.id = card.column_id) as column_position
    from {@cards()}
    """
}

pub data ColumnEnd is Row {
  id: Id<Columns>,
  board_id: Id<Boards>,
  is_finished: Bool,
  position: Int,
  last_position: Int,  // That of its last card, or 0 if it has none.
}

pub fn SeenTasks.column_ends(self) -> sql.Rows<ColumnEnd> {
  columns = Columns.rows().where("board_id in (select card.board_id from {@cards()})")
  """
    select id, board_id, is_finished, position, (
      select coalesce(max(card.position), 0) from {Cards.rows()}
      where card.column_id = board_column.id) as last_position
    from {columns}
    """
}

// ## The task in the path

// A caller who sees the task in the path. Anyone else gets 404.
pub check Viewer { pub account_id: Id<Accounts>, pub task_id: Id<Tasks> }

pub data OfTask { task: Id<Tasks> }

pub Viewer is verbs.Caller<Credential> {
  checks = ["member of one of the task's boards"]

  fn admit(take by: SignedIn<Credential>, given: OfTask, edit tx: Tx) -> Viewer {
    take_turn(edit tx, by.id)
    find_viewer(edit tx, by.id.account_id, given.task)
  }
}

fn find_viewer(edit tx: Tx, account: Id<Accounts>, task_id: Id<Tasks>) -> Viewer {
  _ = see_as(edit tx, account, [task_id])
  Viewer { account_id: account, task_id }
}

pub fn Member.as_viewer(self, edit tx: Tx, task_id: Id<Tasks>) -> Viewer {
  find_viewer(edit tx, @account_id, task_id)
}

pub fn Viewer.task(self) -> SeenTasks { SeenTasks { account_id: @account_id, ids: [@task_id] } }

pub fn Viewer.is_also_seen_by(self, edit tx: Tx, account: Id<Accounts>) -> Bool {
  sees_all(edit tx, account, [@task_id])
}

pub fn Viewer.belongs_to_home(self, edit tx: Tx) -> Bool {
  role = tx.one<BoardRole>("""
    select membership.role
    from {@task().tasks()} join {Memberships.rows()} on membership.board_id = task.home_board_id
    where membership.account_id = {@account_id}
    """)
  role is not none
}

// A viewer who belongs to the task's home. Its other viewers get 403.
pub check HomeMember { pub viewer: Viewer }

// A handler that takes a HomeMember refuses others before it looks at their body or idempotency
// key. One that has to refuse later than that, or in its own words, takes a Viewer and calls this.
pub fn Viewer.as_home_member(self, edit tx: Tx, take refusal: error.Sentence) -> HomeMember {
  claim if succeeds {
    Viewer.belongs_to_home(self, _) returned true and result.viewer == self
  }

  if not @belongs_to_home(edit tx) { fail error.forbidden(refusal) }
  HomeMember { viewer: self }
}

pub HomeMember is verbs.Caller<Credential> {
  checks = ["member of one of the task's boards", "member of the task's home"]

  fn admit(take by: SignedIn<Credential>, given: OfTask, edit tx: Tx) -> HomeMember {
    claim if succeeds {
      Viewer.belongs_to_home(result.viewer, _) returned true
        and result.viewer.account_id == by.id.account_id
        and result.viewer.task_id == given.task
    }

    take_turn(edit tx, by.id)
    viewer = find_viewer(edit tx, by.id.account_id, given.task)
    viewer.as_home_member(edit tx, "Only the members of a task's home board may do that.")
  }
}
