// The service as plain lists, written from SPEC.md and NOTES.md. It calls none of the real code.

pub data Column { id: Int, board: Int, is_finished: Bool, cards: List<Int> = [] }

// `boards` are in the order that the task came to them, so the first is its home.
pub data Task { is_finished: Bool, boards: List<Int> = [], assignees: Set<Int> = Set() }

pub data Model {
  columns: List<Column> = [],
  tasks: Map<Int, Task> = Map(),
  memberships: Set<(Int, Int)> = Set(),  // Each is a board and a person.
}

pub fn Model.index_of(self, column: Int) -> Int {
  @columns.find_where(other => other.id == column) else panic("there's no such column")
}

pub fn Model.sees(self, person: Int, task: Int) -> Bool {
  @tasks[task].boards.any(board => @memberships.has((board, person)))
}

pub fn Model.add_card(edit self, task: Int, column: Column) {
  @tasks.get_or_insert(task, Task { is_finished: column.is_finished }).boards.push(column.board)
  @columns[@index_of(column.id)].cards.push(task)
}

fn Model.lift_card(edit self, task: Int, board: Int) {
  for edit column in @columns {
    if column.board == board { column.cards.retain(card => card != task) }
  }
}

pub fn Model.set_finished(edit self, task: Int, is_finished: Bool) {
  if @tasks[task].is_finished == is_finished { return }
  @tasks[task].is_finished = is_finished
  for board in copy @tasks[task].boards { @land(task, board) }
}

// Moves the task's card to the end of the board's first column that suits the task.
fn Model.land(edit self, task: Int, board: Int) {
  @lift_card(task, board)
  is_finished = @tasks[task].is_finished
  for edit column in @columns {
    if column.board == board and column.is_finished == is_finished {
      return column.cards.push(task)
    }
  }
}

pub fn Model.move(edit self, task: Int, column: Column, before: Int?) {
  @set_finished(task, column.is_finished)
  @lift_card(task, column.board)
  edit cards = @columns[@index_of(column.id)].cards
  cards.insert(cards.find_where(card => before == card) else cards.size, task)
}

pub fn Model.move_column_last(edit self, column: Column) {
  @columns.retain(other => other.id != column.id)
  @columns.push(column)
}

pub fn Model.combine(edit self, source: Column, target: Column) {
  if target.is_finished {
    for task in source.cards { @tasks[task].is_finished = true }
    for column in copy @columns {
      for task in column.cards.filter(card => source.cards.has(card)) { @land(task, column.board) }
    }
  } else {
    @columns[@index_of(target.id)].cards.extend(source.cards)
  }

  @columns.retain(column => column.id != source.id)
}

pub fn Model.remove_card(edit self, task: Int, board: Int) {
  @lift_card(task, board)
  @tasks[task].boards.retain(other => other != board)
  @tasks.retain((_, kept) => not kept.boards.is_empty())
  @drop_assignees_without_access()
}

pub fn Model.remove_column(edit self, column: Column) {
  for task in column.cards { @remove_card(task, column.board) }
  @columns.retain(other => other.id != column.id)
}

pub fn Model.remove_member(edit self, board: Int, person: Int) {
  @memberships.retain(membership => membership != (board, person))
  @drop_assignees_without_access()
}

fn Model.drop_assignees_without_access(edit self) {
  for task in @tasks.keys() {
    kept = @tasks[task].assignees.keys().filter(person => @sees(person, task))
    @tasks[task].assignees = Set.of(kept)
  }
}
