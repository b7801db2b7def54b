// Draws runs of random requests from four people, with the model to say which make sense.
// main.tests sends them, and reach.tests checks that they get to the cases that matter.
import random
import ./mirror { people }
import ./model { Action, BoardRole, Model, Offer, Request, Task }

// Offers have runs of their own, so that they don't crowd out the other steps.
pub type Mix = without_offers | with_offers

// Each step's weight in each mix. Steps that build are likelier than those that remove, so that
// boards fill up.
table Step      | without_offers: Int | with_offers: Int {
  show_board    | 1                   | 0
  rename_board  | 4                   | 4
  delete_board  | 2                   | 2
  set_member    | 6                   | 4
  remove_member | 3                   | 6
  add_column    | 5                   | 3
  rename_column | 4                   | 4
  move_column   | 2                   | 0
  combine       | 3                   | 1
  remove_column | 4                   | 3
  empty_column  | 3                   | 3
  add_task      | 8                   | 5
  share         | 21                  | 9
  move_card     | 6                   | 1
  remove_card   | 3                   | 5
  show_task     | 1                   | 0
  delete_task   | 2                   | 1
  recall        | 5                   | 2
  finish        | 2                   | 1
  reopen        | 2                   | 1
  assign        | 8                   | 3
  unassign      | 2                   | 0
  take_offers   | 0                   | 4
  offer         | 0                   | 32
  accept        | 0                   | 10
  decline       | 0                   | 4
  withdraw      | 0                   | 4
}

fn Step.weight(self, mix: Mix) -> Int {
  match mix {
    :without_offers => @without_offers
    :with_offers => @with_offers
  }
}

// No seed is special. If reach.tests misses a case, change the weights or add runs.
const runs_per_mix = 7
const requests_per_run = 260

pub data Run { mix: Mix, seed: Int }

pub const runs: List<Run> = List.filled_by(Mix.all.size * runs_per_mix, seed => Run {
  mix: Mix.all[seed / runs_per_mix],
  seed,
})

// A request, with the model's answer and its state on either side of that.
pub data Turn { before: Model, request: Request, status: Int, after: Model }

// Returns the tasks that the request took off their homes, as it left them.
pub fn Turn.tasks_that_lost_home(self) -> List<Task> {
  @after.tasks
    .filter((id, task) => @before.tasks.get(id) is some(was) and not task.boards.has(was.home))
    .values()
}

pub fn Turn.lapsed_offers(self) -> List<Offer> {
  @before.waiting_offers().filter(offer => @after.offers.has(Offer { ..offer, state: :lapsed }))
}

pub fn Turn.callers_boards(self, task: Task) -> List<Int> {
  task.boards.filter(board => @after.belongs(@request.caller, board))
}

fn take_turn(model: Model, request: Request) -> Turn {
  var after = copy model
  status = after.answer(request)
  Turn { before: model, request, status, after }
}

pub fn Run.turns(self) -> List<Turn> {
  var chooser = Chooser { rng: random.new(@seed), mix: @mix }
  var model = Model {}, turns = List<Turn>()
  for _ in 0..requests_per_run {
    turn = take_turn(model, chooser.request(model))
    model = turn.after
    turns.push(turn)
  }

  turns
}

type Chooser { rng: random.Rng, mix: Mix }

fn Chooser.pick<T: Copy + Owned>(edit self, choices: [T]) -> T {
  @rng.choice(choices) else panic("there's nothing to choose from")
}

// Picks an id that suits the request, but now and then any of them.
fn Chooser.mostly(edit self, all: [Int], suits: fn(Int) -> Bool) -> Int {
  suitable = all.filter(suits)
  if suitable.is_empty() or @rng.chance(0.1) { @pick(all) } else { @pick(suitable) }
}

fn Chooser.request(edit self, model: Model) -> Request {
  if model.boards().size < 4 { return Request { caller: @pick(people), action: :add_board } }

  steps = Step.all.flat_map(step => List.filled(step.weight(@mix), step))
  step: Step = if model.tasks.is_empty() {
    :add_task
  } else if @mix is :with_offers and model.directory.size < 2 {
    :take_offers
  } else {
    @pick(steps)
  }

  is_removal =
    step is :delete_board | :remove_member | :remove_column | :empty_column | :remove_card | :recall
  loop {
    (caller, board) = (@pick(people), @pick(model.boards()))
    request = Request { caller, action: @action(model, step, caller, board) }
    turn = take_turn(model, request)
    if @rng.chance(share_kept(turn.status, is_removal, has_side_effect(turn))) { return request }
  }
}

// Most tries would be refused, and keeping them all would leave the boards nearly empty. Most
// removals would have no side effect, so those that do are favored.
table share_kept(status: Int, is_removal: Bool, has_effect: Bool) -> F64 {
  200..=204 | true  | false => 0.02
  200..=204 | _     | _     => 1.0
  404       | true  | _     => 0.001
  404       | false | _     => 0.02
  _         | true  | _     => 0.05
  _         | false | _     => 0.4
}

// Whether it leaves a choice of new homes, lapses an offer or drops an assignee.
fn has_side_effect(turn: Turn) -> Bool {
  turn.tasks_that_lost_home().any(task => task.boards.size > 1)
    or not turn.lapsed_offers().is_empty()
    or turn.after.tasks.any(
      (id, task) => task.assignees.size < (turn.before.tasks.get(id)?.assignees.size else 0)
    )
}

fn Chooser.action(edit self, model: Model, step: Step, caller: Int, board: Int) -> Action {
  columns = model.columns.map(column => column.id)
  own = model.columns_of(board)
  column = @mostly(columns, id => own.any(other => other.id == id))
  sibling = @mostly(columns, id => id != column and own.any(other => other.id == id))

  // These include the tasks that have been deleted, and one that's yet to be made.
  tasks = List.filled_by(model.last_task + 1, index => index + 1)
  here = @mostly(tasks, id => model.is_on(id, board))
  elsewhere = @mostly(tasks, id => model.sees(caller, id) and not model.is_on(id, board))
  neighbor = @mostly(tasks, id => own.any(other => other.id == column and other.cards.has(id)))

  match step {
    :show_board => :on_board(board, :show)
    :rename_board => :on_board(board, :rename(@name()))
    :delete_board => :on_board(board, :delete)
    :set_member => :on_board(board, :set_member(@pick(people), @pick(BoardRole.all)))
    :remove_member =>
      :on_board(board, :remove_member(@mostly(people, id => model.belongs(id, board))))
    :add_column => :on_board(board, :add_column)
    :rename_column => :on_board(board, :rename_column(column, @name()))
    :move_column => :on_board(board, :move_column(column, @or_none(sibling)))
    :combine => :on_board(board, :combine(column, sibling))
    :remove_column => :on_board(board, :remove_column(column))
    :empty_column => :on_board(board, :empty_column(column))
    :add_task => :on_board(board, :add_task(@or_none(column)))
    :share => :on_board(board, :share(elsewhere, @or_none(column)))
    :move_card => :on_board(board, :move_card(here, column, @or_none(neighbor)))
    :remove_card => :on_board(board, :remove_card(here))
    :show_task => :on_task(here, :show)
    :delete_task => :on_task(here, :delete)
    :recall => @recall(model, tasks)
    :finish => :on_task(here, :finish)
    :reopen => :on_task(here, :reopen)
    :assign => :on_task(here, :assign(@mostly(people, id => model.sees(id, here))))
    :unassign => :on_task(here, :unassign(@mostly(people, id => model.is_assigned(id, here))))
    :take_offers => :on_board(board, :take_offers(@rng.chance(0.8)))
    :offer =>
      :on_task(@mostly(tasks, id => model.sees(caller, id)), :offer(board, @rng.chance(0.5)))
    :accept => :on_offer(@offer(model), :accept(@or_none(column)))
    :decline => :on_offer(@offer(model), :decline)
    :withdraw => :on_offer(@offer(model), :withdraw)
  }
}

// Now and then, it's one that has ended, has been deleted, or is yet to be made.
fn Chooser.offer(edit self, model: Model) -> Int {
  offers = List.filled_by(model.last_offer + 1, index => index + 1)
  @mostly(offers, id => model.waiting_offers().any(offer => offer.id == id))
}

// Keeps up to three boards, which may be the home, the same one twice, or one that doesn't exist.
fn Chooser.recall(edit self, model: Model, tasks: [Int]) -> Action {
  task = @mostly(tasks, id => model.boards().count(board => model.is_on(id, board)) > 1)
  boards = List.filled_by(model.last_board + 1, index => index + 1)
  keep = List.filled_by(@pick([0, 1, 2, 3]), _ => @mostly(boards, id => model.is_on(task, id)))
  :on_task(task, :recall(keep))
}

fn Chooser.name(edit self) -> Text { "Name {@rng.below(1_000_000)}" }

fn Chooser.or_none(edit self, id: Int) -> Int? {
  if @rng.chance(0.3) { none } else { id }
}
