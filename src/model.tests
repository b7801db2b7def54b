// The service as plain lists, written from SPEC.md, README.md and NOTES.md. It calls none of the
// real code. People, boards, columns, tasks and offers are all named by their ids.
import json { Json }

// ## Requests

pub type BoardRole = member | admin
pub BoardRole is Json

pub type Action =
  | add_board
  | on_board(board: Int, action: BoardAction)
  | on_task(task: Int, action: TaskAction)
  | on_offer(offer: Int, answer: Answer)

pub type BoardAction =
  | show
  | delete
  | rename(name: Text)
  | take_offers(Bool)
  | set_member(person: Int, role: BoardRole)
  | remove_member(person: Int)
  | add_column
  | rename_column(column: Int, name: Text)
  | move_column(column: Int, before: Int?)
  | combine(column: Int, into: Int)
  | remove_column(column: Int)
  | empty_column(column: Int)
  | add_task(column: Int?)
  | share(task: Int, column: Int?)
  | move_card(task: Int, column: Int, before: Int?)
  | remove_card(task: Int)

pub type TaskAction =
  | show
  | delete
  | recall(keep: List<Int>)
  | finish
  | reopen
  | assign(person: Int)
  | unassign(person: Int)
  | offer(board: Int, as_home: Bool)

pub type Answer = accept(column: Int?) | decline | withdraw

pub data Request { caller: Int, action: Action }

data Refusal { status: Int }

fn refuse_unless(is_allowed: Bool, status: Int) {
  if not is_allowed { fail Refusal { status } }
}

// ## The state

pub data Column { id: Int, board: Int, name: Text, is_finished: Bool, cards: List<Int> = [] }

// `boards` are in the order that the task came to them.
pub data Task { is_finished: Bool, home: Int, boards: List<Int> = [], assignees: Set<Int> = Set() }

pub type OfferState = waiting | accepted | declined | withdrawn | lapsed
pub OfferState is Json

pub data Offer is Json {
  id: Int,
  task_id: Int,
  board_id: Int,
  offered_by: Int,
  as_home: Bool,
  state: OfferState,
  title: Text? = none,
  description: Text? = none,
}

// Every task has the same words, which an offer only shows while it waits.
pub fn Offer.as_shown(self) -> Offer {
  if @state == :waiting { Offer { ..self, title: "t", description: "" } } else { self }
}

// Each kind of id counts up from 1, as it does in a new database.
pub data Model {
  board_names: Map<Int, Text> = Map(),
  columns: List<Column> = [],
  tasks: Map<Int, Task> = Map(),
  roles: Map<(Int, Int), BoardRole> = Map(),  // Each key is a board and a person.
  directory: Set<Int> = Set(),
  offers: List<Offer> = [],
  last_board: Int = 0,
  last_column: Int = 0,
  last_task: Int = 0,
  last_offer: Int = 0,
}

pub fn Model.boards(self) -> List<Int> {
  Set.of(@columns.map(column => column.board)).keys().sorted()
}

pub fn Model.columns_of(self, board: Int) -> List<Column> {
  @columns.filter(column => column.board == board)
}

pub fn Model.belongs(self, person: Int, board: Int) -> Bool { @roles.has((board, person)) }

pub fn Model.sees(self, person: Int, task: Int) -> Bool {
  @tasks.get(task) is some(found) and found.boards.any(board => @belongs(person, board))
}

pub fn Model.is_assigned(self, person: Int, task: Int) -> Bool {
  @tasks.get(task) is some(found) and found.assignees.has(person)
}

pub fn Model.waiting_offers(self) -> List<Offer> {
  @offers.filter(offer => offer.state == :waiting)
}

// ## Who may do what

// Carries out the request and returns its status. One that's refused changes nothing.
pub fn Model.answer(edit self, request: Request) -> Int {
  var next = copy self
  status = next.carry_out(request) catch refusal { return refusal.status }
  next.settle_offers()
  self = next
  status
}

fn Model.carry_out(edit self, request: Request) -> Int {
  match request.action {
    :add_board => {
      @last_board += 1
      @roles[(@last_board, request.caller)] = :admin
      @board_names[@last_board] = "Region"
      for name in ["To do", "Doing", "Done"] { @add_column(@last_board, name, name == "Done") }
      201
    }
    :on_board(board, action) => {
      refuse_unless(@belongs(request.caller, board), 404)
      is_admin = @roles[(board, request.caller)] == :admin
      refuse_unless(is_admin or not action.needs_admin(request.caller), 403)
      @act_on_board(request.caller, board, action)
    }
    :on_task(task, action) => {
      refuse_unless(@sees(request.caller, task), 404)
      @act_on_task(request.caller, task, action)
    }
    :on_offer(id, answer) => {
      at = @offers.find_where(offer => offer.id == id) else fail Refusal { status: 404 }
      offer = @offers[at]
      is_member = @belongs(request.caller, offer.board_id)
      is_viewer = @sees(request.caller, offer.task_id)
      refuse_unless(is_member or is_viewer, 404)
      refuse_unless(if answer is :withdraw { is_viewer } else { is_member }, 403)
      refuse_unless(offer.state == :waiting, 409)
      @act_on_offer(at, answer)
    }
  }
}

fn BoardAction.needs_admin(self, caller: Int) -> Bool {
  match self {
    :show | :add_task(_) | :share(_, _) | :move_card(_, _, _) | :remove_card(_) => false
    :remove_member(person) => person != caller
    :delete | :rename(_) | :take_offers(_) | :set_member(_, _) => true
    :add_column | :rename_column(_, _) | :move_column(_, _) => true
    :combine(_, _) | :remove_column(_) | :empty_column(_) => true
  }
}

fn Model.act_on_board(edit self, caller: Int, board: Int, action: BoardAction) -> Int {
  match action {
    :show => 200
    :delete => {
      for column in @columns_of(board) { @remove_column(caller, column) }
      @roles.retain((key, _) => key.0 != board)
      @directory.retain(other => other != board)
      204
    }
    :rename(name) => {
      @board_names[board] = name
      200
    }
    :take_offers(is_on) => {
      @directory.retain(other => other != board)
      if is_on { @directory.add(board) }
      200
    }
    :set_member(person, role) => {
      @roles[(board, person)] = role
      refuse_unless(@has_admin(board), 409)
      200
    }
    :remove_member(person) => {
      refuse_unless(@belongs(person, board), 404)
      @roles.retain((key, _) => key != (board, person))
      refuse_unless(@has_admin(board), 409)
      @drop_assignees_without_access()
      204
    }
    :add_column => {
      @add_column(board, "More", is_finished: false)
      201
    }
    :rename_column(column, name) => {
      at = @index_of(@column(board, column).id)
      @columns[at].name = name
      200
    }
    :move_column(column, before) => {
      moved = @column(board, column)
      if before is some(next) {
        refuse_unless(next != column and @columns_of(board).any(other => other.id == next), 400)
      }

      @columns.retain(other => other.id != column)
      @columns.insert(@columns.find_where(other => before == other.id) else @columns.size, moved)
      204
    }
    :combine(column, into) => {
      refuse_unless(column != into, 400)
      target = @column(board, into)
      @combine(@removable_column(board, column), target)
      204
    }
    :remove_column(column) => {
      @remove_column(caller, @removable_column(board, column))
      204
    }
    :empty_column(column) => {
      for task in @column(board, column).cards { @remove_card(caller, task, board) }
      204
    }
    :add_task(column) => {
      @last_task += 1
      @add_card(@last_task, @chosen_or_first(board, column, is_finished: false))
      201
    }
    :share(task, column) => {
      refuse_unless(@sees(caller, task), 404)
      refuse_unless(not @is_on(task, board), 409)
      @share(task, board, column)
      201
    }
    :move_card(task, column, before) => {
      refuse_unless(@is_on(task, board), 404)
      target = @column(board, column)
      if before is some(next) { refuse_unless(next != task and target.cards.has(next), 400) }
      @move_card(task, target, before)
      200
    }
    :remove_card(task) => {
      refuse_unless(@is_on(task, board), 404)
      refuse_unless(@tasks[task].boards.size > 1, 409)
      @remove_card(caller, task, board)
      204
    }
  }
}

fn Model.act_on_task(edit self, caller: Int, task: Int, action: TaskAction) -> Int {
  match action {
    :show => 200
    :delete => {
      refuse_unless(@belongs(caller, @tasks[task].home), 403)
      for board in copy @tasks[task].boards { @remove_card(caller, task, board) }
      204
    }
    :recall(keep) => {
      refuse_unless(@belongs(caller, @tasks[task].home), 403)
      refuse_unless(keep.all(board => @is_on(task, board)), 409)
      for board in copy @tasks[task].boards {
        if board != @tasks[task].home and not keep.has(board) { @remove_card(caller, task, board) }
      }

      for edit offer in @offers {
        if offer.task_id == task and offer.state == :waiting { offer.state = :lapsed }
      }

      200
    }
    :finish | :reopen => {
      @set_finished(task, action is :finish)
      200
    }
    :assign(person) => {
      refuse_unless(@sees(person, task), 409)
      @tasks[task].assignees.add(person)
      200
    }
    :unassign(person) => {
      refuse_unless(@is_assigned(person, task), 404)
      @tasks[task].assignees.retain(other => other != person)
      204
    }
    :offer(board, as_home) => {
      refuse_unless(not as_home or @belongs(caller, @tasks[task].home), 403)
      refuse_unless(@directory.has(board), 404)
      refuse_unless(not @has_what_is_offered(board, task, as_home), 409)
      refuse_unless(
        @waiting_offers().all(other => (other.task_id, other.board_id) != (task, board)),
        409,
      )
      @offers.retain(other => (other.task_id, other.board_id) != (task, board))
      @last_offer += 1
      @offers.push(Offer {
        id: @last_offer,
        task_id: task,
        board_id: board,
        offered_by: caller,
        as_home,
        state: :waiting,
      })

      201
    }
  }
}

fn Model.act_on_offer(edit self, at: Int, answer: Answer) -> Int {
  match answer {
    :accept(column) => {
      Offer { task_id, board_id, as_home, .. } = @offers[at]
      if not (as_home and @is_on(task_id, board_id)) { @share(task_id, board_id, column) }
      if as_home { @tasks[task_id].home = board_id }
      @offers[at].state = :accepted
      200
    }
    :decline | :withdraw => {
      @offers[at].state = if answer is :decline { :declined } else { :withdrawn }
      204
    }
  }
}

fn Model.has_what_is_offered(self, board: Int, task: Int, as_home: Bool) -> Bool {
  if as_home { @tasks[task].home == board } else { @is_on(task, board) }
}

fn Model.has_admin(self, board: Int) -> Bool {
  @roles.any((key, role) => key.0 == board and role == :admin)
}

pub fn Model.is_on(self, task: Int, board: Int) -> Bool {
  @tasks.get(task) is some(found) and found.boards.has(board)
}

fn Model.column(self, board: Int, id: Int) -> Column {
  copy @columns_of(board).first_where(column => column.id == id) else fail Refusal { status: 404 }
}

fn Model.chosen_or_first(self, board: Int, chosen: Int?, is_finished: Bool) -> Column {
  if chosen is some(id) { return @column(board, id) }
  @columns_of(board).filter(column => column.is_finished == is_finished)[0]
}

fn Model.removable_column(self, board: Int, id: Int) -> Column {
  column = @column(board, id)
  others = @columns_of(board).filter(other => other.id != id)
  refuse_unless(not column.is_finished and others.any(other => not other.is_finished), 409)
  column
}

// ## What each change does

fn Model.index_of(self, column: Int) -> Int {
  @columns.find_where(other => other.id == column) else panic("there's no such column")
}

fn Model.add_column(edit self, board: Int, name: Str, is_finished: Bool) {
  @last_column += 1
  @columns.push(Column { id: @last_column, board, name, is_finished })
}

fn Model.add_card(edit self, task: Int, column: Column) {
  new = Task { is_finished: column.is_finished, home: column.board }
  @tasks.get_or_insert(task, new).boards.push(column.board)
  @columns[@index_of(column.id)].cards.push(task)
}

fn Model.share(edit self, task: Int, board: Int, column: Int?) {
  target = @chosen_or_first(board, column, @tasks[task].is_finished)
  refuse_unless(target.is_finished == @tasks[task].is_finished, 409)
  @add_card(task, target)
}

fn Model.lift_card(edit self, task: Int, board: Int) {
  for edit column in @columns {
    if column.board == board { column.cards.retain(card => card != task) }
  }
}

fn Model.set_finished(edit self, task: Int, is_finished: Bool) {
  if @tasks[task].is_finished == is_finished { return }
  @tasks[task].is_finished = is_finished
  for board in copy @tasks[task].boards { @land(task, board) }
}

// Moves the task's card to the end of the board's first column that suits the task.
fn Model.land(edit self, task: Int, board: Int) {
  @lift_card(task, board)
  is_finished = @tasks[task].is_finished
  for edit column in @columns {
    if column.board == board and column.is_finished == is_finished {
      return column.cards.push(task)
    }
  }
}

fn Model.move_card(edit self, task: Int, column: Column, before: Int?) {
  @set_finished(task, column.is_finished)
  @lift_card(task, column.board)
  edit cards = @columns[@index_of(column.id)].cards
  cards.insert(cards.find_where(card => before == card) else cards.size, task)
}

fn Model.combine(edit self, source: Column, target: Column) {
  if target.is_finished {
    for task in source.cards { @tasks[task].is_finished = true }
    for column in copy @columns {
      for task in column.cards.filter(card => source.cards.has(card)) { @land(task, column.board) }
    }
  } else {
    @columns[@index_of(target.id)].cards.extend(source.cards)
  }

  @columns.retain(column => column.id != source.id)
}

fn Model.remove_card(edit self, caller: Int, task: Int, board: Int) {
  @lift_card(task, board)
  @tasks[task].boards.retain(other => other != board)
  left = @tasks[task].boards
  in_line = left.filter(other => @belongs(caller, other)) + left
  if @tasks[task].home == board and in_line.first() is some(next) { @tasks[task].home = next }

  @tasks.retain((_, kept) => not kept.boards.is_empty())
  @drop_assignees_without_access()
}

fn Model.remove_column(edit self, caller: Int, column: Column) {
  for task in column.cards { @remove_card(caller, task, column.board) }
  @columns.retain(other => other.id != column.id)
}

fn Model.drop_assignees_without_access(edit self) {
  for task in @tasks.keys() {
    kept = @tasks[task].assignees.keys().filter(person => @sees(person, task))
    @tasks[task].assignees = Set.of(kept)
  }
}

// This looks at every offer after every request, whatever that was.
fn Model.settle_offers(edit self) {
  @offers = @offers.filter(offer => @tasks.has(offer.task_id) and @boards().has(offer.board_id))
  for at, offer in copy @offers {
    Offer { task_id, board_id, offered_by, as_home, state, .. } = offer
    may_offer =
      @sees(offered_by, task_id) and (not as_home or @belongs(offered_by, @tasks[task_id].home))
    if state == :waiting and (not may_offer or @has_what_is_offered(board_id, task_id, as_home)) {
      @offers[at].state = :lapsed
    }
  }
}
