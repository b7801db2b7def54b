// Who is calling, and which rows they may reach. A statement takes each table from one of these
// functions, already narrowed to the caller's rows, so a handler can't forget to do that.
//
// Lookups: a change starts from the tasks or the board that it's about, and finds each row of
// another table by its key. It never starts from a person, who may have any number of boards and
// tasks. Postgres picks the order of a join by statistics, which may be old or may not fit that
// person, and it turns `in` and `exists` into joins too. So each such subquery ends with
// `offset 0`, which stops that, and has `=` for each column of the key, since it may not use the
// index for an `any`.

import error
import json { Json }
import keys
import sql { Row }
import server/auth
import server/db { Tx }
import server/http { SignedIn, Staff }
import server/owned
import server/row
import server/row_ids { Id }
import server/tables
import server/verbs
import ./sizes { batch_size }

// ## Accounts

// In order of rank, since the library knows a role by its number.
pub type Role = member | staff
pub Role is Json
pub Role is Row

// The first migration adds this account, which is staff. It can't have a stored token.
pub const admin_id = Id<Accounts>(1)

// Whose token a request came with. The admin's setting has no stored hash.
pub type Credential { pub readonly account_id: Id<Accounts>, token_hash: [u8; 32]? }

fn Credential.name(self) -> Text { "{@account_id}" }

data TokenOwner is Row { id: Id<Accounts>, role: Role }

// The admin's token is a setting. Every other is stored, as its hash.
pub fn sign_in(request: http.SignInRequest, admin_token: keys.Key) -> auth.SignIn<Credential> {
  proof = auth.verify_key("ADMIN_TOKEN", request.bearer(), admin_token) catch e {
    return auth.key_unavailable(e)
  }

  if proof is not none {
    admin = Credential { account_id: admin_id, token_hash: none }
    return auth.by_proof_lookup_with_id(proof, _ => :found(admin, Int(Role.staff)), Credential.name)
  }

  auth.by_hash_with_id(request.bearer(), find_token_owner, Credential.name)
}

fn find_token_owner(take hash: [u8; 32]) -> auth.LookupResult<Credential> {
  owner = Accounts.whole().find_by_token<TokenOwner>("token_hash", hash) else return :unknown
  :found(Credential { account_id: owner.id, token_hash: hash }, Int(owner.role))
}

// Fails with 401 if the token has been replaced since the request was signed in.
fn Credential.confirm(self, edit tx: Tx) {
  hash = @token_hash else return
  owner = Accounts.whole().any_owner_lookup_in<TokenOwner>(edit tx, "token_hash", hash)
  if owner is none { fail error.new(401, "That token has ended.") }
}

pub type Accounts {}

Accounts is tables.Unowned {
  name = "account"
  Public = Person
}

pub Accounts is row_ids.Table {
  Key = Int
  fn column() -> row_ids.Column { Accounts.whole().ids_in("id") }
}

// What everyone who is signed in may know of an account.
pub data Person is Json, Row { id: Id<Accounts>, name: Text }

pub fn people() -> sql.Rows<Person> { Accounts.readable() }

// ## Taking turns

// The library locks a tenant, and the whole team is the only one.
type Team {}
Team is auth.TenantKind { name = "team" }

// Waits for any other change, in any copy of the server, and holds off the rest until the commit.
// So what a change reads after this is still true when it's saved, including that the caller's
// token is good. A query doesn't wait.
//
// There's one lock for all boards, since a change only learns which it will reach by reading its
// tasks. Serializable transactions don't suit shared tasks: in test/two_copies.py they deadlock,
// and run out of retries.
fn take_turn(edit tx: Tx, caller: Credential) {
  // It returns only once it has the lock, and that's the same one whoever is calling.
  claim if succeeds {
    any db.Tx.lock<Team>(_, tenant) returned _ { tenant.id == "everyone" }
  }

  // The token is confirmed after the wait, since it may have ended during it.
  claim if succeeds { Credential.confirm(caller, _) returned _ }
  claim before Credential.confirm(_, _) { db.Tx.lock<Team>(_, _) returned _ }

  tx.lock(owned.any_tenant<Team>("everyone"))
  caller.confirm(edit tx)
}

// Anyone who is signed in. Like each kind of caller below, they're admitted once it's their turn.
pub check Colleague { account_id: Id<Accounts> }

pub Colleague is verbs.Caller<Credential> {
  checks = []

  fn admit(take by: SignedIn<Credential>, _: (), edit tx: Tx) -> Colleague {
    take_turn(edit tx, by.id)
    Colleague { account_id: by.id.account_id }
  }
}

// Staff, who manage the accounts.
pub check Manager { staff: Staff<Credential> }

pub Manager is verbs.Caller<Credential> {
  checks = []

  fn admit(take by: Staff<Credential>, _: (), edit tx: Tx) -> Manager {
    take_turn(edit tx, by.id)
    Manager { staff: by }
  }
}

pub fn Manager.accounts(self) -> sql.Writable<Accounts, sql.Everyone> {
  Accounts.whole().for_staff(@staff)
}

// ## Boards
// A board isn't one of the library's tenants, since those never share a row and boards share tasks.

pub type Boards {}

Boards is tables.Shared {
  name = "board"
  fixed = ["created_by"]
}

pub Boards is row_ids.Table {
  Key = Int
  fn column() -> row_ids.Column { Boards.whole().ids_in("id") }
}

pub type Memberships {}

Memberships is tables.Shared {
  name = "membership"
  fixed = ["board_id", "account_id"]
}

// In order of rank.
pub type BoardRole = member | admin
pub BoardRole is Json
pub BoardRole is Row

// A caller who belongs to the board in the path. Anyone else gets 404, as if it didn't exist.
pub check Member { pub account_id: Id<Accounts>, pub board_id: Id<Boards>, pub role: BoardRole }

pub data OnBoard { board: Id<Boards> }

pub Member is verbs.Caller<Credential> {
  checks = ["board member"]

  fn admit(take by: SignedIn<Credential>, given: OnBoard, edit tx: Tx) -> Member {
    take_turn(edit tx, by.id)
    find_member(edit tx, by.id.account_id, given.board)
  }
}

fn find_member(edit tx: Tx, account: Id<Accounts>, board_id: Id<Boards>) -> Member {
  Member { account_id: account, board_id, role: error.found(role_on(edit tx, account, board_id)) }
}

fn role_on(edit tx: Tx, account: Id<Accounts>, board_id: Id<Boards>) -> BoardRole? {
  tx.one<BoardRole>("""
    select role from {Memberships.rows()} where board_id = {board_id} and account_id = {account}
    """)
}

// A member who runs the board. Its other members get 403.
pub check Admin { pub member: Member }

pub Admin is verbs.Caller<Credential> {
  checks = ["board member", "board admin"]

  fn admit(take by: SignedIn<Credential>, given: OnBoard, edit tx: Tx) -> Admin {
    claim if succeeds {
      result.member.role is :admin and result.member.board_id == given.board
    }

    take_turn(edit tx, by.id)
    find_member(edit tx, by.id.account_id, given.board).as_admin()
  }
}

fn Member.as_admin(self) -> Admin {
  claim fails == (@role is not :admin)

  if @role is not :admin { fail error.forbidden("Only the board's admins may do that.") }
  Admin { member: self }
}

pub fn Member.board(self) -> sql.Rows<Boards> {
  Boards.rows().where("id = {@board_id}").read_only()
}

pub fn Admin.board(self) -> sql.Writable<Boards, sql.Everyone> {
  Boards.rows().where("id = {@member.board_id}")
}

pub fn Member.memberships(self) -> sql.Rows<Memberships> {
  Memberships.rows().where("board_id = {@board_id}").read_only()
}

pub fn Admin.memberships(self) -> sql.Writable<Memberships, sql.Everyone> {
  Memberships.rows().restrict_to("board_id = {@member.board_id}")
}

// Anyone may leave, but only an admin may remove someone else.
pub fn Member.end_membership(self, account: Id<Accounts>) -> sql.Statement {
  claim succeeds == (account == @account_id or @role is :admin)

  if account != @account_id { _ = @as_admin() }
  "delete from {Memberships.rows()} where board_id = {@board_id} and account_id = {account}"
}

pub fn boards_of(caller: Colleague) -> sql.Rows<Boards> {
  mine = Memberships.rows().where("account_id = {caller.account_id}")
  Boards.rows().where("id in (select membership.board_id from {mine})").read_only()
}

// What everyone who is signed in may know of a board that takes offers.
pub data Listing is Json, Row { id: Id<Boards>, name: Text }

pub fn directory() -> sql.Rows<Listing> {
  "select id, name from {Boards.rows()} where takes_offers"
}

pub fn count_boards_made_by(edit tx: Tx, caller: Colleague) -> Int {
  made = Boards.rows().where("created_by = {caller.account_id}")
  row.required(tx.one<Int>("select count(*) from {made}"))
}

// Adds a board, with the caller as its first admin.
pub fn create_board(edit tx: Tx, caller: Colleague, name: Str) -> Admin {
  creator = caller.account_id
  board_id = row.required(tx.execute_one<Id<Boards>>("""
    insert into {Boards.rows()} (name, created_by) values ({name}, {creator}) returning id
    """))
  tx.execute("""
    insert into {Memberships.rows()} (board_id, account_id, role)
    values ({board_id}, {creator}, 'admin')
    """)
  Admin { member: Member { account_id: creator, board_id, role: :admin } }
}

// ## Columns

pub type Columns {}

Columns is tables.Shared {
  name = "board_column"
  fixed = ["board_id", "is_finished"]
}

pub Columns is row_ids.Table {
  Key = Int
  fn column() -> row_ids.Column { Columns.whole().ids_in("id") }
}

pub fn Member.columns(self) -> sql.Rows<Columns> {
  Columns.rows().where("board_id = {@board_id}").read_only()
}

pub fn Admin.columns(self) -> sql.Writable<Columns, sql.Everyone> {
  Columns.rows().restrict_to("board_id = {@member.board_id}")
}

// ## Tasks and their cards

pub type Tasks {}
Tasks is tables.Shared { name = "task" }

pub Tasks is row_ids.Table {
  Key = Int
  fn column() -> row_ids.Column { Tasks.whole().ids_in("id") }
}

pub type Cards {}

Cards is tables.Shared {
  name = "card"
  fixed = ["board_id", "task_id"]
}

pub fn Member.cards(self) -> sql.Writable<Cards, sql.Everyone> {
  Cards.rows().restrict_to("board_id = {@board_id}")
}

pub type Batch = List<Id<Tasks>> where it.size <= batch_size

// Tasks that the caller sees, because each is on a board of theirs. A change to a task follows it
// to all of its boards, so this reaches its cards even on those that the caller doesn't belong to.
pub check SeenTasks { account_id: Id<Accounts>, pub ids: Batch }

fn sees_all(edit tx: Tx, account: Id<Accounts>, ids: Batch) -> Bool {
  seen = tx.one<Int>("""
    select count(*) from {Tasks.rows()} where id = any({ids}) and exists (
      select 1 from {Cards.rows()} where card.task_id = task.id and exists (
        select 1 from {Memberships.rows()}
        where membership.board_id = card.board_id and membership.account_id = {account} offset 0)
      offset 0)
    """)
  row.required(seen) == ids.size
}

// Fails with 404 unless the account sees every one of these tasks.
fn see_as(edit tx: Tx, account: Id<Accounts>, take ids: Batch) -> SeenTasks {
  if not sees_all(edit tx, account, ids) { fail error.not_found() }
  SeenTasks { account_id: account, ids }
}

pub fn see(edit tx: Tx, caller: Colleague, take ids: Batch) -> SeenTasks {
  see_as(edit tx, caller.account_id, ids)
}

pub fn Member.see(self, edit tx: Tx, take ids: Batch) -> SeenTasks {
  see_as(edit tx, @account_id, ids)
}

// Like `see`, for any number of tasks.
pub fn Member.see_in_batches(self, edit tx: Tx, ids: [Id<Tasks>]) -> List<SeenTasks> {
  // Postgres may otherwise compile a statement for each batch, which takes longer than running it.
  tx.execute("set local jit = off")

  var batches = List<SeenTasks>()
  for batch in ids.chunks(batch_size) { batches.push(@see(edit tx, copy batch)) }
  batches
}

pub fn SeenTasks.tasks(self) -> sql.Writable<Tasks, sql.Everyone> {
  Tasks.rows().where("id = any({@ids})")
}

pub fn SeenTasks.cards(self) -> sql.Writable<Cards, sql.Everyone> {
  Cards.rows().where("task_id = any({@ids})")
}

pub fn SeenTasks.callers_memberships(self) -> sql.Rows<Memberships> {
  Memberships.rows().where("account_id = {@account_id}").read_only()
}

fn SeenTasks.columns(self) -> sql.Rows<Columns> {
  Columns.rows().where("board_id in (select card.board_id from {@cards()})").read_only()
}

pub data NamedCard is Row {
  id: Int,
  task_id: Id<Tasks>,
  board_id: Id<Boards>,
  board_name: Text?,
  column_id: Id<Columns>,
  column_name: Text?,
}

// The tasks' cards, with the names that the caller may know. Seeing a task isn't enough for those.
// A column's name is for its board's members, and so is a board's unless it's in the directory.
pub fn SeenTasks.named_cards(self) -> sql.Rows<NamedCard> {
  mine = @callers_memberships()
  """
    select id, task_id, board_id, column_id, (
      select board.name from {Boards.rows()}
      where board.id = card.board_id and (board.takes_offers or exists (
        select 1 from {mine} where membership.board_id = board.id))) as board_name, (
      select board_column.name from {Columns.rows()}
      where board_column.id = card.column_id and exists (
        select 1 from {mine} where membership.board_id = card.board_id)) as column_name
    from {@cards()}
    """
}

pub data Origin is Row {
  task_id: Id<Tasks>,
  board_id: Id<Boards>,
  column_position: Int,
  position: Int,
}

// Where the tasks' open or finished cards are. Their columns' names stay private to each board.
// The subquery has to be a lookup, whereas a join could read every card of each column.
pub fn SeenTasks.origins(self, is_finished: Bool) -> sql.Rows<Origin> {
  """
    select task_id, board_id, position, (
      select board_column.position from {Columns.rows()}
      where board_column.id = card.column_id) as column_position
    from {@cards()} where is_finished = {is_finished}
    """
}

pub data Landing is Row { board_id: Id<Boards>, column_id: Id<Columns>, last_position: Int }

// For each of the tasks' boards, the end of its finished column, or else of its first open one.
pub fn SeenTasks.landings(self, is_finished: Bool) -> sql.Rows<Landing> {
  """
    select distinct on (board_id) board_id, id as column_id, (
      select coalesce(max(card.position), 0) from {Cards.rows()}
      where card.column_id = board_column.id) as last_position
    from {@columns()} where is_finished = {is_finished} order by board_id, position
    """
}

// A caller who sees the task in the path. Anyone else gets 404.
pub check Viewer { pub account_id: Id<Accounts>, pub task_id: Id<Tasks> }

pub data OfTask { task: Id<Tasks> }

pub Viewer is verbs.Caller<Credential> {
  checks = ["member of one of the task's boards"]

  fn admit(take by: SignedIn<Credential>, given: OfTask, edit tx: Tx) -> Viewer {
    take_turn(edit tx, by.id)
    find_viewer(edit tx, by.id.account_id, given.task)
  }
}

fn find_viewer(edit tx: Tx, account: Id<Accounts>, task_id: Id<Tasks>) -> Viewer {
  _ = see_as(edit tx, account, [task_id])
  Viewer { account_id: account, task_id }
}

pub fn Member.as_viewer(self, edit tx: Tx, task_id: Id<Tasks>) -> Viewer {
  find_viewer(edit tx, @account_id, task_id)
}

pub fn Viewer.task(self) -> SeenTasks { SeenTasks { account_id: @account_id, ids: [@task_id] } }

pub fn Viewer.is_also_seen_by(self, edit tx: Tx, account: Id<Accounts>) -> Bool {
  sees_all(edit tx, account, [@task_id])
}

pub fn Viewer.belongs_to_home(self, edit tx: Tx) -> Bool {
  role = tx.one<BoardRole>("""
    select membership.role
    from {@task().tasks()} join {Memberships.rows()} on membership.board_id = task.home_board_id
    where membership.account_id = {@account_id}
    """)
  role is not none
}

// A viewer who belongs to the task's home. Its other viewers get 403.
pub check HomeMember { pub viewer: Viewer }

pub HomeMember is verbs.Caller<Credential> {
  checks = ["member of one of the task's boards", "member of the task's home"]

  fn admit(take by: SignedIn<Credential>, given: OfTask, edit tx: Tx) -> HomeMember {
    claim if succeeds {
      Viewer.belongs_to_home(result.viewer, _) returned true
        and result.viewer.account_id == by.id.account_id
        and result.viewer.task_id == given.task
    }

    take_turn(edit tx, by.id)
    viewer = find_viewer(edit tx, by.id.account_id, given.task)
    if not viewer.belongs_to_home(edit tx) {
      fail error.forbidden("Only the members of a task's home board may do that.")
    }

    HomeMember { viewer }
  }
}

// Adds a task whose home is this board. It needs a card here before the transaction can commit.
pub fn Member.create_task(
  self,
  edit tx: Tx,
  title: Str,
  description: Str,
  is_finished: Bool,
) -> Viewer {
  task_id = tx.execute_one<Id<Tasks>>("""
    insert into {Tasks.rows()} (title, description, is_finished, home_board_id)
    values ({title}, {description}, {is_finished}, {@board_id}) returning id
    """)
  Viewer { account_id: @account_id, task_id: row.required(task_id) }
}

// ## Assignees

pub type Assignees {}

Assignees is tables.Shared {
  name = "assignee"
  fixed = ["task_id", "account_id"]
}

pub fn SeenTasks.assignees(self) -> sql.Writable<Assignees, sql.Everyone> {
  Assignees.rows().where("task_id = any({@ids})")
}

// The assignees who are on none of their task's boards.
pub fn SeenTasks.assignees_without_access(self) -> sql.Writable<Assignees, sql.Everyone> {
  @assignees().where("""
    not exists (
      select 1 from {Cards.rows()} where card.task_id = assignee.task_id and exists (
        select 1 from {Memberships.rows()}
        where membership.board_id = card.board_id and membership.account_id = assignee.account_id
        offset 0)
      offset 0)
    """)
}

pub fn Member.cards_assigned_to(self, account: Id<Accounts>) -> sql.Rows<Cards> {
  theirs = Assignees.rows().where("account_id = {account}")
  @cards()
    .where("exists (select 1 from {theirs} where assignee.task_id = card.task_id offset 0)")
    .read_only()
}

pub fn tasks_assigned_to(caller: Colleague) -> sql.Rows<Tasks> {
  mine = Assignees.rows().where("account_id = {caller.account_id}")
  Tasks.rows().where("id in (select assignee.task_id from {mine})").read_only()
}

// ## Offers

pub type Offers {}

Offers is tables.Shared {
  name = "offer"
  fixed = ["task_id", "board_id", "offered_by", "as_home", "title", "description"]
}

pub Offers is row_ids.Table {
  Key = Int
  fn column() -> row_ids.Column { Offers.whole().ids_in("id") }
}

pub type OfferState = waiting | accepted | declined | withdrawn | lapsed
pub OfferState is Json
pub OfferState is Row

pub fn SeenTasks.offers(self) -> sql.Writable<Offers, sql.Everyone> {
  Offers.rows().where("task_id = any({@ids})")
}

pub fn SeenTasks.waiting_offers(self) -> sql.Writable<Offers, sql.Everyone> {
  @offers().where("state = 'waiting'")
}

// The waiting offers that should lapse. `holders` are the boards that have what's offered: the
// task's home, or else all of its boards. The maker has to belong to one, and the offered board
// mustn't be one. The first `offset 0` has Postgres build that array only once for each offer.
pub fn SeenTasks.stale_offers(self) -> sql.Writable<Offers, sql.Everyone> {
  @waiting_offers().where("""
    exists (
      select 1 from (select case when offer.as_home
        then array(select task.home_board_id from {Tasks.rows()} where task.id = offer.task_id)
        else array(select card.board_id from {Cards.rows()} where card.task_id = offer.task_id)
        end as ids offset 0) holders
      where offer.board_id = any(holders.ids) or not exists (
        select 1 from unnest(holders.ids) holder (id) where exists (
          select 1 from {Memberships.rows()}
          where membership.board_id = holder.id and membership.account_id = offer.offered_by
          offset 0)))
    """)
}

pub fn Member.cards_offered_by(self, account: Id<Accounts>) -> sql.Rows<Cards> {
  theirs = Offers.rows().where("offered_by = {account} and state = 'waiting'")
  @cards()
    .where("exists (select 1 from {theirs} where offer.task_id = card.task_id offset 0)")
    .read_only()
}

fn offers_waiting_at(board: Id<Boards>) -> sql.Rows<Offers> {
  Offers.rows().where("board_id = {board} and state = 'waiting'").read_only()
}

pub fn Member.waiting_offers(self) -> sql.Rows<Offers> { offers_waiting_at(@board_id) }

pub fn count_offers_waiting_at(edit tx: Tx, board: Listing) -> Int {
  row.required(tx.one<Int>("select count(*) from {offers_waiting_at(board.id)}"))
}

// ## The two sides of an offer

pub data OfOffer { offer: Id<Offers> }

data Terms is Row { id: Id<Offers>, task_id: Id<Tasks>, board_id: Id<Boards>, as_home: Bool }

// Someone's role on the offered board, and whether they see the task.
data Sides { role: BoardRole?, is_viewer: Bool }

// Someone who is on neither side gets 404, as if the offer didn't exist.
fn find_offer(edit tx: Tx, account: Id<Accounts>, id: Id<Offers>) -> (Terms, Sides) {
  offer = error.found(tx.find<Terms>(Offers.rows(), id))
  role = role_on(edit tx, account, offer.board_id)
  is_viewer = sees_all(edit tx, account, [offer.task_id])
  if role is none and not is_viewer { fail error.not_found() }
  (offer, Sides { role, is_viewer })
}

// Fails with 409 unless the offer is waiting. A caller's `admit` doesn't check that, since a retry
// has to be admitted to get its first reply.
fn Terms.end(self, edit tx: Tx, state: OfferState) {
  changed = tx.execute_and_count("""
    update {Offers.rows()} set state = {state} where id = {@id} and state = 'waiting'
    """)
  if changed == 0 {
    fail error.conflict("That offer has ended.", code: "offer_ended")
  }
}

// A member of the board that the offer in the path was made to. The task's other viewers get 403.
pub check Recipient { pub member: Member, offer: Terms }

pub Recipient is verbs.Caller<Credential> {
  checks = ["member of the offered board"]

  fn admit(take by: SignedIn<Credential>, given: OfOffer, edit tx: Tx) -> Recipient {
    claim if succeeds {
      role_on(_, by.id.account_id, result.offer.board_id) returned some(_)
        and result.member.board_id == result.offer.board_id
        and result.member.account_id == by.id.account_id
    }

    take_turn(edit tx, by.id)
    account_id = by.id.account_id
    (offer, sides) = find_offer(edit tx, account_id, given.offer)
    role = sides.role else fail error.forbidden("Only the offered board's members may do that.")
    Recipient { member: Member { account_id, board_id: offer.board_id, role }, offer }
  }
}

pub fn Recipient.is_offered_home(self) -> Bool { @offer.as_home }

// A recipient's only way to the task. They have to give it a card on their board, if it has none.
pub fn Recipient.accept(self, edit tx: Tx) -> Viewer {
  claim if succeeds {
    Terms.end(@offer, _, OfferState.accepted) returned _ and result.task_id == @offer.task_id
  }

  @offer.end(edit tx, :accepted)
  Viewer { account_id: @member.account_id, task_id: @offer.task_id }
}

pub fn Recipient.decline(self, edit tx: Tx) { @offer.end(edit tx, :declined) }

// Any viewer of the task that the offer in the path is of. The board's other members get 403.
pub check Sender { offer: Terms }

pub Sender is verbs.Caller<Credential> {
  checks = ["member of one of the task's boards"]

  fn admit(take by: SignedIn<Credential>, given: OfOffer, edit tx: Tx) -> Sender {
    claim if succeeds {
      any sees_all(_, account, ids) returned true {
        account == by.id.account_id and ids == [result.offer.task_id]
      }
    }

    take_turn(edit tx, by.id)
    (offer, sides) = find_offer(edit tx, by.id.account_id, given.offer)
    if not sides.is_viewer { fail error.forbidden("Only the task's viewers may do that.") }
    Sender { offer }
  }
}

pub fn Sender.withdraw(self, edit tx: Tx) { @offer.end(edit tx, :withdrawn) }
