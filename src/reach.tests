// Checks that the random requests get to the cases that matter, so that main.tests tries those.
import ./model { Action, Model, Offer, Request, Task }
import ./random_requests { Turn, runs }

// Whether one of the random requests is `wanted`.
fn is_any(wanted: fn(Turn) -> Bool) -> Bool { runs.any(run => run.turns().any(wanted)) }

// Whether one that's `wanted` gets this status. The model is as the request found it.
fn is_reached(status: Int, wanted: fn(Model, Request) -> Bool) -> Bool {
  is_any(turn => turn.status == status and wanted(turn.before, turn.request))
}

// Returns the tasks that the request acts on.
fn tasks_reached(model: Model, action: Action) -> List<Int> {
  match action {
    :on_task(task, _) => [task]
    :on_board(_, :share(task, _) | :move_card(task, _, _) | :remove_card(task)) => [task]
    :on_board(_, :combine(id, _) | :remove_column(id) | :empty_column(id)) =>
      model.columns.filter(column => column.id == id).flat_map(column => column.cards)
    :on_board(board, :delete | :remove_member(_)) =>
      model.columns_of(board).flat_map(column => column.cards)
    else => []
  }
}

// Whether the request acts on a task that's also on a board which the caller doesn't belong to.
fn reaches_other_board(model: Model, request: Request) -> Bool {
  tasks_reached(model, request.action).any(task => {
    model.boards()
      .any(board => model.is_on(task, board) and not model.belongs(request.caller, board))
  })
}

fn is_reached_from_outside(status: Int, wanted: fn(Action) -> Bool) -> Bool {
  is_reached(
    status,
    (model, request) => wanted(request.action) and reaches_other_board(model, request),
  )
}

test "the random requests change tasks that are on boards which the caller isn't on" {
  expect is_reached_from_outside(204, action => action is :on_board(_, :delete))
  expect is_reached_from_outside(204, action => action is :on_board(_, :remove_member(_)))
  expect is_reached_from_outside(204, action => action is :on_board(_, :combine(_, _)))
  expect is_reached_from_outside(204, action => action is :on_board(_, :remove_column(_)))
  expect is_reached_from_outside(204, action => action is :on_board(_, :empty_column(_)))
  expect is_reached_from_outside(403, action => action is :on_board(_, :empty_column(_)))
  expect is_reached_from_outside(201, action => action is :on_board(_, :share(_, _)))
  expect is_reached_from_outside(200, action => action is :on_board(_, :move_card(_, _, some(_))))
  expect is_reached_from_outside(204, action => action is :on_board(_, :remove_card(_)))
  expect is_reached_from_outside(204, action => action is :on_task(_, :delete))
  expect is_reached_from_outside(403, action => action is :on_task(_, :delete))
  expect is_reached_from_outside(200, action => action is :on_task(_, :recall(_)))
  expect is_reached_from_outside(403, action => action is :on_task(_, :recall(_)))
  expect is_reached_from_outside(409, action => action is :on_task(_, :recall(_)))
  expect is_reached_from_outside(200, action => action is :on_task(_, :finish))
  expect is_reached_from_outside(200, action => action is :on_task(_, :reopen))
  expect is_reached_from_outside(200, action => action is :on_task(_, :assign(_)))
  expect is_reached_from_outside(204, action => action is :on_task(_, :unassign(_)))
}

test "the random requests demote admins, leave columns out and move them ahead of others" {
  expect is_reached(200, (model, request) => {
    request.action is :on_board(board, :set_member(person, :member))
      and model.roles.get((board, person)) == :admin
  })

  expect is_reached(201, (_, request) => request.action is :on_board(_, :add_task(none)))
  expect is_reached(201, (_, request) => request.action is :on_board(_, :share(_, none)))
  expect is_reached(204, (_, request) => request.action is :on_board(_, :move_column(_, some(_))))
}

test "the random requests rename boards and columns that have cards" {
  expect is_reached(200, (model, request) => {
    request.action is :on_board(board, :rename(_))
      and model.columns_of(board).any(column => not column.cards.is_empty())
  })

  expect is_reached(200, (model, request) => {
    request.action is :on_board(_, :rename_column(id, _))
      and model.columns.any(column => column.id == id and not column.cards.is_empty())
  })
}

// Whether one of the random requests is a recall that changes its task as `wanted` says.
fn is_recall_reached(wanted: fn(Task, Task) -> Bool) -> Bool {
  is_any(turn => {
    :on_task(task, :recall(_)) = turn.request.action else return false
    turn.status == 200 and wanted(turn.before.tasks[task], turn.after.tasks[task])
  })
}

test "the random recalls keep some boards and not others, drop assignees and take finished tasks" {
  expect is_recall_reached((was, now) => was.boards.size > now.boards.size > 1)
  expect is_recall_reached((was, now) => was.assignees.size > now.assignees.size > 0)
  expect is_recall_reached((was, now) => was.is_finished and was.boards.size > now.boards.size)
}

test "the random requests make and answer offers, and are refused in each way" {
  for status in [201, 403, 404, 409] {
    expect is_reached(status, (_, request) => request.action is :on_task(_, :offer(_, _)))
  }

  for status in [200, 403, 404, 409] {
    expect is_reached(status, (_, request) => request.action is :on_offer(_, :accept(_)))
  }

  for status in [204, 403, 404, 409] {
    expect is_reached(status, (_, request) => request.action is :on_offer(_, :decline))
    expect is_reached(status, (_, request) => request.action is :on_offer(_, :withdraw))
  }

  expect is_recall_reached(
    (was, now) => was.home != was.boards[0] and was.boards.size > now.boards.size
  )
}

// Returns each offer that lapses in the random requests, with the action that lapses it.
fn lapses() -> List<(Action, Offer)> {
  runs
    .flat_map(run => run.turns())
    .flat_map(turn => turn.lapsed_offers().map(offer => (turn.request.action, offer)))
}

test "the random requests lapse offers in each way" {
  found = lapses()
  expect found.any(((action, _)) => action is :on_board(_, :delete | :remove_column(_)))
  expect found.any(((action, _)) => action is :on_board(_, :empty_column(_)))
  for as_home in [false, true] {
    actions = found.filter(((_, offer)) => offer.as_home == as_home).map(((action, _)) => action)
    expect actions.any(action => action is :on_board(_, :remove_member(_)))
    expect actions.any(action => action is :on_board(_, :remove_card(_)))
    expect actions.any(action => action is :on_task(_, :recall(_)))
    expect actions.any(action => action is :on_board(_, :share(_, _))) == not as_home
    expect actions.any(action => action is :on_offer(_, :accept(_))) == as_home
  }
}

// Whether a `wanted` action passes a lost home over the oldest board, to one of the caller's.
fn is_oldest_passed_over(wanted: fn(Action) -> Bool) -> Bool {
  is_any(turn => {
    wanted(turn.request.action)
      and turn.tasks_that_lost_home().any(task => task.home != task.boards[0])
  })
}

test "the random requests lose homes in each way, and some where the caller has no other board" {
  expect is_oldest_passed_over(action => action is :on_board(_, :delete))
  expect is_oldest_passed_over(action => action is :on_board(_, :remove_column(_)))
  expect is_oldest_passed_over(action => action is :on_board(_, :empty_column(_)))
  expect is_oldest_passed_over(action => action is :on_board(_, :remove_card(_)))
  expect is_any(turn => {
    turn.tasks_that_lost_home()
      .any(task => turn.callers_boards(task).is_empty() and task.boards.size > 1)
  })
}
