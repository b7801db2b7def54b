// Sends random requests from four people to the server and to model.tests, and compares the two
// after each.
import random
import server/scenarios
import ./helpers { with_server }
import ./mirror { Mirror, people, picture_of }
import ./model { Action, BoardAction, Model, Offer, Request, BoardRole, Task }

// Steps that build are likelier than those that remove, so that boards fill up. Offers have runs of
// their own, so that they don't crowd out the other steps, and so does emptying a column.
table Step      | weight: Int | with_offers: Int {
  show_board    | 1           | 0
  delete_board  | 1           | 2
  set_member    | 6           | 4
  remove_member | 2           | 5
  add_column    | 4           | 1
  move_column   | 2           | 0
  combine       | 3           | 1
  remove_column | 2           | 2
  empty_column  | 0           | 0
  add_task      | 7           | 4
  share         | 17          | 5
  move_card     | 6           | 1
  remove_card   | 2           | 5
  show_task     | 1           | 0
  delete_task   | 2           | 1
  recall        | 4           | 2
  finish        | 2           | 1
  reopen        | 2           | 1
  assign        | 8           | 3
  unassign      | 2           | 0
  take_offers   | 0           | 4
  offer         | 0           | 30
  accept        | 0           | 10
  decline       | 0           | 4
  withdraw      | 0           | 4
}

type Chooser { rng: random.Rng, has_offers: Bool, empties: Bool = false }

fn Chooser.pick<T: Copy + Owned>(edit self, choices: [T]) -> T {
  @rng.choice(choices) else panic("there's nothing to choose from")
}

// Picks an id that suits the request, but now and then any of them.
fn Chooser.mostly(edit self, all: [Int], suits: fn(Int) -> Bool) -> Int {
  suitable = all.filter(suits)
  if suitable.is_empty() or @rng.chance(0.1) { @pick(all) } else { @pick(suitable) }
}

fn Chooser.request(edit self, model: Model) -> Request {
  if model.boards().size < 3 { return Request { caller: @pick(people), action: :add_board } }

  var steps = Step.all.flat_map(
    step => List.filled(if @has_offers { step.with_offers } else { step.weight }, step)
  )
  if @empties { steps.grow_by(8, :empty_column) }
  step: Step = if model.tasks.is_empty() {
    :add_task
  } else if @has_offers and model.directory.size < 2 {
    :take_offers
  } else {
    @pick(steps)
  }

  // Most tries would be refused, and keeping them all would leave the boards nearly empty.
  loop {
    (caller, board) = (@pick(people), @pick(model.boards()))
    request = Request { caller, action: @action(model, step, caller, board) }
    if @rng.chance(share_kept(model.would_answer(request))) { return request }
  }
}

table share_kept(status: Int) -> F64 {
  200..=204 => 1.0
  404       => 0.02
  else      => 0.4
}

fn Chooser.action(edit self, model: Model, step: Step, caller: Int, board: Int) -> Action {
  columns = model.columns.map(column => column.id)
  own = model.columns_of(board)
  column = @mostly(columns, id => own.any(other => other.id == id))
  sibling = @mostly(columns, id => id != column and own.any(other => other.id == id))

  // These include the tasks that have been deleted, and one that's yet to be made.
  tasks = List.filled_by(model.last_task + 1, index => index + 1)
  here = @mostly(tasks, id => model.is_on(id, board))
  elsewhere = @mostly(tasks, id => model.sees(caller, id) and not model.is_on(id, board))
  neighbor = @mostly(tasks, id => own.any(other => other.id == column and other.cards.has(id)))

  match step {
    :show_board => :on_board(board, :show)
    :delete_board => :on_board(board, :delete)
    :set_member => :on_board(board, :set_member(@pick(people), @pick(BoardRole.all)))
    :remove_member =>
      :on_board(board, :remove_member(@mostly(people, id => model.belongs(id, board))))
    :add_column => :on_board(board, :add_column)
    :move_column => :on_board(board, :move_column(column, @or_none(sibling)))
    :combine => :on_board(board, :combine(column, sibling))
    :remove_column => :on_board(board, :remove_column(column))
    :empty_column => :on_board(board, :empty_column(column))
    :add_task => :on_board(board, :add_task(@or_none(column)))
    :share => :on_board(board, :share(elsewhere, @or_none(column)))
    :move_card => :on_board(board, :move_card(here, column, @or_none(neighbor)))
    :remove_card => :on_board(board, :remove_card(here))
    :show_task => :on_task(here, :show)
    :delete_task => :on_task(here, :delete)
    :recall => @recall(model, tasks)
    :finish => :on_task(here, :finish)
    :reopen => :on_task(here, :reopen)
    :assign => :on_task(here, :assign(@mostly(people, id => model.sees(id, here))))
    :unassign => :on_task(here, :unassign(@mostly(people, id => model.is_assigned(id, here))))
    :take_offers => :on_board(board, :take_offers(@rng.chance(0.8)))
    :offer =>
      :on_task(@mostly(tasks, id => model.sees(caller, id)), :offer(board, @rng.chance(0.5)))
    :accept => :on_offer(@offer(model), :accept(@or_none(column)))
    :decline => :on_offer(@offer(model), :decline)
    :withdraw => :on_offer(@offer(model), :withdraw)
  }
}

// Now and then, it's one that has ended, has been deleted, or is yet to be made.
fn Chooser.offer(edit self, model: Model) -> Int {
  offers = List.filled_by(model.last_offer + 1, index => index + 1)
  @mostly(offers, id => model.waiting_offers().any(offer => offer.id == id))
}

// Keeps up to two boards, which may be the home, the same one twice, or one that doesn't exist.
fn Chooser.recall(edit self, model: Model, tasks: [Int]) -> Action {
  task = @mostly(tasks, id => model.boards().count(board => model.is_on(id, board)) > 1)
  boards = List.filled_by(model.last_board + 1, index => index + 1)
  keep = List.filled_by(@pick([0, 1, 2]), _ => @mostly(boards, id => model.is_on(task, id)))
  :on_task(task, :recall(keep))
}

// Renames a column or its board, and mostly one that has cards.
fn Chooser.rename(edit self, model: Model, name: Str) -> Request {
  places = List.filled_by(model.columns.size, at => at)
  column = model.columns[@mostly(places, at => not model.columns[at].cards.is_empty())]
  caller = @mostly(people, id => model.roles.get((column.board, id)) == :admin)
  action: BoardAction = if @rng.chance(0.5) {
    :rename(name)
  } else {
    :rename_column(column.id, name)
  }

  Request { caller, action: :on_board(column.board, action) }
}

fn Chooser.or_none(edit self, id: Int) -> Int? {
  if @rng.chance(0.3) { none } else { id }
}

const seeds_with_offers: List<Int> = [7, 8, 9, 10, 12, 45]
const seeds_that_empty: List<Int> = [39, 45]
const seeds: List<Int> = [1, 2, 3, 4, 5, 6, 39] + seeds_with_offers

fn random_requests(seed: Int) -> List<Request> {
  var chooser = Chooser {
    rng: random.new(seed),
    has_offers: seeds_with_offers.has(seed),
    empties: seeds_that_empty.has(seed),
  }

  var model = Model {}, requests = List<Request>()

  // Renames are extra, and are drawn apart, so they don't change which other requests are sent.
  var namer = Chooser { rng: random.new(seed + 100), has_offers: false }
  for index in 0..250 {
    request = chooser.request(model)
    _ = model.answer(request)
    requests.push(request)
    if index % 10 == 5 and not model.columns.is_empty() {
      rename = namer.rename(model, "Name {index}")
      _ = model.answer(rename)
      requests.push(rename)
    }
  }

  requests
}

test "the server agrees with plain lists" with scenarios {
  set_time_limit(10m)
  requests = random_requests(each(seeds))
  with_server(() => {
    var mirror = Mirror()
    for request in requests {
      mirror.step(request)
      expect (request, mirror.server_picture()) == (request, picture_of(mirror.model))
    }
  })
}

// ## What the random requests reach

// Returns the tasks that the request acts on.
fn tasks_reached(model: Model, action: Action) -> List<Int> {
  match action {
    :on_task(task, _) => [task]
    :on_board(_, :share(task, _) | :move_card(task, _, _) | :remove_card(task)) => [task]
    :on_board(_, :combine(id, _) | :remove_column(id) | :empty_column(id)) =>
      model.columns.filter(column => column.id == id).flat_map(column => column.cards)
    :on_board(board, :delete | :remove_member(_)) =>
      model.columns_of(board).flat_map(column => column.cards)
    else => []
  }
}

// Whether the request acts on a task that's also on a board which the caller doesn't belong to.
fn reaches_other_board(model: Model, request: Request) -> Bool {
  tasks_reached(model, request.action).any(task => {
    model.boards()
      .any(board => model.is_on(task, board) and not model.belongs(request.caller, board))
  })
}

// Whether one of the random requests is `wanted`, and gets this status.
fn is_reached(status: Int, wanted: fn(Model, Request) -> Bool) -> Bool {
  for seed in seeds {
    var model = Model {}
    for request in random_requests(seed) {
      if wanted(model, request) and model.would_answer(request) == status { return true }
      _ = model.answer(request)
    }
  }

  false
}

fn is_reached_from_outside(status: Int, wanted: fn(Action) -> Bool) -> Bool {
  is_reached(
    status,
    (model, request) => wanted(request.action) and reaches_other_board(model, request),
  )
}

test "the random requests change tasks that are on boards which the caller isn't on" {
  expect is_reached_from_outside(204, action => action is :on_board(_, :delete))
  expect is_reached_from_outside(204, action => action is :on_board(_, :remove_member(_)))
  expect is_reached_from_outside(204, action => action is :on_board(_, :combine(_, _)))
  expect is_reached_from_outside(204, action => action is :on_board(_, :remove_column(_)))
  expect is_reached_from_outside(204, action => action is :on_board(_, :empty_column(_)))
  expect is_reached_from_outside(403, action => action is :on_board(_, :empty_column(_)))
  expect is_reached_from_outside(201, action => action is :on_board(_, :share(_, _)))
  expect is_reached_from_outside(200, action => action is :on_board(_, :move_card(_, _, some(_))))
  expect is_reached_from_outside(204, action => action is :on_board(_, :remove_card(_)))
  expect is_reached_from_outside(204, action => action is :on_task(_, :delete))
  expect is_reached_from_outside(403, action => action is :on_task(_, :delete))
  expect is_reached_from_outside(200, action => action is :on_task(_, :recall(_)))
  expect is_reached_from_outside(403, action => action is :on_task(_, :recall(_)))
  expect is_reached_from_outside(409, action => action is :on_task(_, :recall(_)))
  expect is_reached_from_outside(200, action => action is :on_task(_, :finish))
  expect is_reached_from_outside(200, action => action is :on_task(_, :reopen))
  expect is_reached_from_outside(200, action => action is :on_task(_, :assign(_)))
  expect is_reached_from_outside(204, action => action is :on_task(_, :unassign(_)))
}

test "the random requests demote admins, leave columns out and move them ahead of others" {
  expect is_reached(200, (model, request) => {
    request.action is :on_board(board, :set_member(person, :member))
      and model.roles.get((board, person)) == :admin
  })

  expect is_reached(201, (_, request) => request.action is :on_board(_, :add_task(none)))
  expect is_reached(201, (_, request) => request.action is :on_board(_, :share(_, none)))
  expect is_reached(204, (_, request) => request.action is :on_board(_, :move_column(_, some(_))))
}

test "the random requests rename boards and columns that have cards" {
  expect is_reached(200, (model, request) => {
    request.action is :on_board(board, :rename(_))
      and model.columns_of(board).any(column => not column.cards.is_empty())
  })

  expect is_reached(200, (model, request) => {
    request.action is :on_board(_, :rename_column(id, _))
      and model.columns.any(column => column.id == id and not column.cards.is_empty())
  })
}

// Whether one of the random requests is a recall that changes its task as `wanted` says.
fn is_recall_reached(wanted: fn(Task, Task) -> Bool) -> Bool {
  is_reached(200, (model, request) => {
    :on_task(task, :recall(_)) = request.action else return false
    var next = copy model
    next.answer(request) == 200 and wanted(model.tasks[task], next.tasks[task])
  })
}

test "the random recalls keep some boards and not others, drop assignees and take finished tasks" {
  expect is_recall_reached((was, now) => was.boards.size > now.boards.size > 1)
  expect is_recall_reached((was, now) => was.assignees.size > now.assignees.size > 0)
  expect is_recall_reached((was, now) => was.is_finished and was.boards.size > now.boards.size)
}

test "the random requests make and answer offers, and are refused in each way" {
  for status in [201, 403, 404, 409] {
    expect is_reached(status, (_, request) => request.action is :on_task(_, :offer(_, _)))
  }

  for status in [200, 403, 404, 409] {
    expect is_reached(status, (_, request) => request.action is :on_offer(_, :accept(_)))
  }

  for status in [204, 403, 404, 409] {
    expect is_reached(status, (_, request) => request.action is :on_offer(_, :decline))
    expect is_reached(status, (_, request) => request.action is :on_offer(_, :withdraw))
  }

  expect is_recall_reached(
    (was, now) => was.home != was.boards[0] and was.boards.size > now.boards.size
  )
}

// Returns each offer that lapses in the random requests, with the action that lapses it.
fn lapses() -> List<(Action, Offer)> {
  var found = List<(Action, Offer)>()
  for seed in seeds_with_offers {
    var model = Model {}
    for request in random_requests(seed) {
      waiting = model.waiting_offers()
      _ = model.answer(request)
      for offer in waiting {
        if model.offers.has(Offer { ..offer, state: :lapsed }) {
          found.push((request.action, offer))
        }
      }
    }
  }

  found
}

test "the random requests lapse offers in each way" {
  found = lapses()
  expect found.any(((action, _)) => action is :on_board(_, :delete | :remove_column(_)))
  expect found.any(((action, _)) => action is :on_board(_, :empty_column(_)))
  for as_home in [false, true] {
    actions = found.filter(((_, offer)) => offer.as_home == as_home).map(((action, _)) => action)
    expect actions.any(action => action is :on_board(_, :remove_member(_)))
    expect actions.any(action => action is :on_board(_, :remove_card(_)))
    expect actions.any(action => action is :on_task(_, :recall(_)))
    expect actions.any(action => action is :on_board(_, :share(_, _))) == not as_home
    expect actions.any(action => action is :on_offer(_, :accept(_))) == as_home
  }
}

// This goes by what happened after each offer was made, and not by its state.
test "no offer is accepted twice, after a recall, or once its maker has lost the task" {
  var model = Model {}, spent = Set<Int>()
  for request in random_requests(each(seeds_with_offers)) {
    is_made = model.answer(request) < 300
    if is_made and request.action is :on_offer(id, :accept(_)) {
      expect not spent.has(id)
      spent.add(id)
    }

    for offer in model.offers {
      home = model.tasks[offer.task_id].home
      is_recalled =
        is_made and request.action is :on_task(task, :recall(_)) and task == offer.task_id
      has_lost_it = not model.sees(offer.offered_by, offer.task_id)
        or (offer.as_home and not model.belongs(offer.offered_by, home))
      if is_recalled or has_lost_it { spent.add(offer.id) }
    }
  }
}

// A home that a request took from a task. `boards` are those that it was left on, oldest first, and
// `own` are the ones of those that the caller belongs to.
data LostHome { action: Action, new_home: Int, boards: List<Int>, own: List<Int> }

fn lost_homes() -> List<LostHome> {
  var found = List<LostHome>()
  for seed in seeds {
    var model = Model {}
    for request in random_requests(seed) {
      earlier = copy model.tasks
      _ = model.answer(request)
      for id, task in model.tasks {
        if earlier.get(id) is some(was) and not task.boards.has(was.home) {
          own = task.boards.filter(board => model.belongs(request.caller, board))
          found.push(LostHome {
            action: request.action,
            new_home: task.home,
            boards: task.boards,
            own,
          })
        }
      }
    }
  }

  found
}

test "nobody gives a lost home away while the task is on a board of theirs" {
  found = lost_homes()
  expect found.all(lost => lost.own.is_empty() or lost.own.has(lost.new_home))

  // The requests lose homes in each way where that matters, and some where it can't be helped.
  actions = found.filter(lost => lost.new_home != lost.boards[0]).map(lost => lost.action)
  expect actions.any(action => action is :on_board(_, :delete))
  expect actions.any(action => action is :on_board(_, :remove_column(_)))
  expect actions.any(action => action is :on_board(_, :empty_column(_)))
  expect actions.any(action => action is :on_board(_, :remove_card(_)))
  expect found.any(lost => lost.own.is_empty() and lost.boards.size > 1)
}
