// Sends random requests from four people to the server and to model.tests, and compares the two
// after each.
import random
import server/scenarios
import ./helpers { with_server }
import ./mirror { Mirror, people, picture_of }
import ./model { Action, Model, Request, BoardRole }

// Steps that build are likelier than those that remove, so that boards fill up.
table Step      | weight: Int {
  show_board    | 1
  delete_board  | 1
  set_member    | 5
  remove_member | 2
  add_column    | 2
  move_column   | 2
  combine       | 3
  remove_column | 2
  add_task      | 6
  share         | 12
  move_card     | 6
  remove_card   | 2
  show_task     | 1
  finish        | 2
  reopen        | 2
  assign        | 8
}

type Chooser { rng: random.Rng }

fn Chooser.pick<T: Copy + Owned>(edit self, choices: [T]) -> T {
  @rng.choice(choices) else panic("there's nothing to choose from")
}

// Picks an id that suits the request, but now and then any of them, which is likely to be refused.
fn Chooser.mostly(edit self, all: [Int], suits: fn(Int) -> Bool) -> Int {
  suitable = all.filter(suits)
  if suitable.is_empty() or @rng.chance(0.1) { @pick(all) } else { @pick(suitable) }
}

fn Chooser.request(edit self, model: Model) -> Request {
  if model.boards().size < 3 { return Request { caller: @pick(people), action: :add_board } }

  steps = Step.all.flat_map(step => List.filled(step.weight, step))
  step: Step = if model.tasks.is_empty() { :add_task } else { @pick(steps) }
  board = @pick(model.boards())
  caller = @mostly(people, person => model.belongs(person, board))
  Request { caller, action: @action(model, step, caller, board) }
}

fn Chooser.action(edit self, model: Model, step: Step, caller: Int, board: Int) -> Action {
  columns = model.columns.map(column => column.id)
  own = model.columns_of(board)
  column = @mostly(columns, id => own.any(other => other.id == id))
  sibling = @mostly(columns, id => id != column and own.any(other => other.id == id))

  // These include the tasks that have been deleted, and one that's yet to be made.
  tasks = List.filled_by(model.last_task + 1, index => index + 1)
  here = @mostly(tasks, id => model.is_on(id, board))
  elsewhere = @mostly(tasks, id => model.sees(caller, id) and not model.is_on(id, board))
  neighbor = @mostly(tasks, id => own.any(other => other.id == column and other.cards.has(id)))

  match step {
    :show_board => :on_board(board, :show)
    :delete_board => :on_board(board, :delete)
    :set_member => :on_board(board, :set_member(@pick(people), @pick(BoardRole.all)))
    :remove_member =>
      :on_board(board, :remove_member(@mostly(people, id => model.belongs(id, board))))
    :add_column => :on_board(board, :add_column)
    :move_column => :on_board(board, :move_column(column))
    :combine => :on_board(board, :combine(column, sibling))
    :remove_column => :on_board(board, :remove_column(column))
    :add_task => :on_board(board, :add_task(column))
    :share => :on_board(board, :share(elsewhere, column))
    :move_card => :on_board(board, :move_card(here, column, @or_none(neighbor)))
    :remove_card => :on_board(board, :remove_card(here))
    :show_task => :on_task(here, :show)
    :finish => :on_task(here, :finish)
    :reopen => :on_task(here, :reopen)
    :assign => :on_task(here, :assign(@mostly(people, id => model.sees(id, here))))
  }
}

fn Chooser.or_none(edit self, id: Int) -> Int? {
  if @rng.chance(0.3) { none } else { id }
}

fn random_requests(seed: Int) -> List<Request> {
  var chooser = Chooser { rng: random.new(seed) }, model = Model {}
  List.filled_by(250, _ => {
    request = chooser.request(model)
    _ = model.answer(request)
    request
  })
}

test "the server agrees with plain lists" with scenarios {
  set_time_limit(10m)
  requests = random_requests(each(1..=6))
  with_server(() => {
    var mirror = Mirror()
    for request in requests {
      mirror.step(request)
      expect (request, mirror.server_picture()) == (request, picture_of(mirror.model))
    }
  })
}
