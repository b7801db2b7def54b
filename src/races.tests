// Two different people change the same task at once, each through their own board. A lock for each
// person or each board would let these overlap.
import tasks
import server/scenarios
import ./helpers { with_server }
import ./mirror { Picture, ann, bo, cy, di, picture_of, send }
import ./model { Model, Request }
import ./regions {
  africa, card_for_africa, europe, home_for_africa, home_for_mine, local, mine, on_offer, on_task,
  on_three, on_two,
}

with scenarios

// Returns the statuses and the end state if the requests are taken in this order.
fn in_turn(start: Model, requests: [Request], order: [Int]) -> (List<Int>, Picture) {
  var model = copy start, statuses = List.filled(requests.size, 0)
  for index in order { statuses[index] = model.answer(requests[index]) }
  (statuses, picture_of(model))
}

fn expect_to_take_turns(first: Request, second: Request) {
  requests = [first, second]
  with_server(() => {
    mirror = regions.set_up()
    statuses = simulate(
      only: [],
      () => tasks.map(requests, request => send(mirror.clients[request.caller], request).status()),
    )

    found = (statuses, mirror.server_picture())
    if found != in_turn(mirror.model, requests, [0, 1]) {
      expect found == in_turn(mirror.model, requests, [1, 0])
    }
  })
}

test "two admins take a shared task off their boards at once" {
  set_time_limit(10m)
  expect_to_take_turns(
    europe.ask(ann, each(:delete, :remove_column(europe.doing), :remove_card(on_two))),
    mine.ask(bo, each(:delete, :remove_column(mine.doing), :remove_card(on_two))),
  )
}

test "a board is deleted as someone else changes one of its tasks" {
  set_time_limit(10m)
  other = each(
    mine.ask(di, :share(local, none)),
    on_task(on_three, cy, :assign(ann)),
    on_task(on_two, bo, :finish),
    on_task(on_two, bo, :delete),
  )
  expect_to_take_turns(europe.ask(ann, :delete), other)
}

test "a column is emptied as someone else moves, shares or drops one of its tasks" {
  set_time_limit(10m)
  other = each(
    on_task(on_two, bo, :finish),
    mine.ask(di, :share(local, none)),
    mine.ask(bo, :empty_column(mine.doing)),
  )
  expect_to_take_turns(europe.ask(ann, :empty_column(europe.doing)), other)
}

test "columns are combined as someone else moves or removes one of their tasks" {
  set_time_limit(10m)
  other = each(
    mine.ask(bo, :move_card(on_two, mine.done, none)),
    mine.ask(bo, :delete),
    europe.ask(di, :move_card(on_three, europe.doing, local)),
  )
  expect_to_take_turns(
    europe.ask(ann, :combine(europe.doing, each(europe.to_do, europe.done))),
    other,
  )
}

test "an assignee is removed from one board as someone else changes their other way in" {
  set_time_limit(10m)
  other = each(
    mine.ask(bo, :remove_member(di)),
    mine.ask(bo, :remove_card(on_two)),
    africa.ask(di, :share(local, none)),
  )
  expect_to_take_turns(europe.ask(ann, :remove_member(di)), other)
}

test "a task is finished as someone else shares it" {
  set_time_limit(10m)
  expect_to_take_turns(on_task(on_two, bo, :finish), africa.ask(di, :share(on_two, none)))
}

test "a task is recalled as someone else shares, assigns, finishes or recalls it" {
  set_time_limit(10m)
  (recalled, other) = each(
    (on_task(on_two, ann, :recall([])), africa.ask(di, :share(on_two, none))),
    (on_task(on_three, ann, :recall([mine.id])), on_task(on_three, bo, :assign(cy))),
    (on_task(on_three, ann, :recall([mine.id])), on_task(on_three, cy, :finish)),
    (on_task(on_three, ann, :recall([mine.id])), on_task(on_three, di, :recall([africa.id]))),
  )
  expect_to_take_turns(recalled, other)
}

test "a task is recalled as its home, a kept board or the caller's place goes" {
  set_time_limit(10m)
  other = each(
    europe.ask(ann, :remove_card(on_three)),
    europe.ask(ann, :remove_member(di)),
    africa.ask(cy, :delete),
  )
  expect_to_take_turns(on_task(on_three, di, :recall([africa.id])), other)
}

test "an offer is accepted as someone else answers it, or lapses it" {
  set_time_limit(10m)
  other = each(
    on_offer(card_for_africa, di, :accept(africa.doing)),
    on_offer(card_for_africa, bo, :withdraw),
    on_task(on_two, ann, :recall([])),
    europe.ask(ann, :remove_card(on_two)),
    africa.ask(di, :share(on_two, none)),
  )
  expect_to_take_turns(on_offer(card_for_africa, cy, :accept(none)), other)
}

test "a task's home is accepted as another board accepts it, or the old home acts" {
  set_time_limit(10m)
  other = each(
    on_offer(home_for_mine, bo, :accept(none)),
    on_task(on_three, ann, :recall([])),
    europe.ask(ann, :remove_member(di)),
  )
  expect_to_take_turns(on_offer(home_for_africa, cy, :accept(none)), other)
}

test "a task is offered as someone else offers it, recalls it or removes the maker" {
  set_time_limit(10m)
  other = each(
    on_task(local, ann, :offer(mine.id, as_home: true)),
    on_task(local, ann, :recall([])),
    europe.ask(ann, :remove_member(di)),
  )
  expect_to_take_turns(on_task(local, di, :offer(mine.id, as_home: false)), other)
}
