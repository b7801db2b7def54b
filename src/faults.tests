// Injects faults into the changes that would lose work if they were half done or done twice.
import server/scenarios { Reply }
import ./helpers { with_server }
import ./mirror { Mirror, ann, bo, cy, di, picture_of, send }
import ./model { Request }
import ./regions {
  africa, card_for_africa, europe, home_for_mine, local, mine, on_offer, on_task, on_three, on_two,
}

with scenarios

fn send_with_key(mirror: Mirror, request: Request) -> Reply {
  send(mirror.clients[request.caller].with_header("idempotency-key", "k"), request)
}

// Whatever fails, the change is made wholly or not at all, and a retry leaves it made. `once_made`
// is the status of a retry that comes after it was made, if that isn't the first reply's.
fn expect_all_or_nothing(change: Request, status: Int = 204, once_made: Int? = none) {
  with_server(() => {
    var mirror = regions.set_up()
    before = picture_of(mirror.model)
    expect mirror.model.answer(change) == status
    after = picture_of(mirror.model)

    reply = simulate(() => send_with_key(mirror, change))
    found = mirror.server_picture()
    is_made = reply.end == :status(status) or found != before
    if is_made { expect found == after }

    expected = if is_made { once_made else status } else { status }
    expect send_with_key(mirror, change).status() == expected
    expect mirror.server_picture() == after
  })
}

test "whatever fails, a board is deleted wholly or not at all" {
  set_time_limit(10m)
  expect_all_or_nothing(europe.ask(ann, :delete), once_made: 409)
}

test "whatever fails, a column is removed wholly or not at all" {
  set_time_limit(10m)
  expect_all_or_nothing(europe.ask(ann, :remove_column(europe.doing)))
}

test "whatever fails, a column is emptied wholly or not at all" {
  set_time_limit(10m)
  expect_all_or_nothing(europe.ask(ann, :empty_column(europe.doing)))
}

test "whatever fails, two columns are combined wholly or not at all" {
  set_time_limit(10m)
  expect_all_or_nothing(europe.ask(ann, :combine(europe.doing, each(europe.to_do, europe.done))))
}

test "whatever fails, a member is removed wholly or not at all" {
  set_time_limit(10m)
  expect_all_or_nothing(europe.ask(ann, :remove_member(di)))
}

test "whatever fails, a task is deleted from all of its boards or from none" {
  set_time_limit(10m)
  expect_all_or_nothing(on_task(on_three, ann, :delete), once_made: 409)
}

test "whatever fails, a task is recalled wholly or not at all" {
  set_time_limit(10m)
  expect_all_or_nothing(on_task(on_three, ann, :recall([])), status: 200)
}

test "whatever fails, an offer is accepted wholly or not at all" {
  set_time_limit(10m)
  (offer, caller) = each((card_for_africa, cy), (home_for_mine, bo))
  expect_all_or_nothing(on_offer(offer, caller, :accept(none)), status: 200)
}

test "someone who retries a change that took away their own access is told that it was made" {
  change = each(
    europe.ask(ann, :delete),
    europe.ask(di, :remove_member(di)),
    on_task(on_three, ann, :delete),
  )
  with_server(() => {
    mirror = regions.set_up()
    expect send_with_key(mirror, change).status() == 204
    expect send_with_key(mirror, change).text_at("code") == "already_done"
    expect send(mirror.clients[change.caller], change).status() == 404
  })
}

// The change is retried until it's made, and then undone by hand. A late retry must leave it
// undone.
fn expect_made_once(change: Request, undoing: [Request], status: Int = 204) {
  with_server(() => {
    var mirror = regions.set_up()
    _ = simulate(only: [:lost_reply], () => send_with_key(mirror, change))
    expect send_with_key(mirror, change).status() == mirror.model.answer(change)
    for request in undoing { mirror.step(request) }

    expect send_with_key(mirror, change).status() == status
    expect mirror.server_picture() == picture_of(mirror.model)
  })
}

test "a late retry doesn't remove a member who has since come back" {
  set_time_limit(10m)
  expect_made_once(europe.ask(ann, :remove_member(di)), [
    europe.ask(ann, :set_member(di, :member)),
    on_task(local, ann, :assign(di)),
  ])
}

test "a late retry doesn't remove a card that has since come back" {
  set_time_limit(10m)
  expect_made_once(europe.ask(ann, :remove_card(on_two)), [
    europe.ask(di, :share(on_two, none)),
    on_task(on_two, ann, :assign(ann)),
  ])
}

test "a late retry doesn't recall a task that has since been shared again" {
  set_time_limit(10m)
  sharing = mine.ask(di, :share(on_two, none))
  expect_made_once(on_task(on_two, ann, :recall([])), [sharing], status: 200)
}

test "a late retry doesn't accept a task that has since been recalled" {
  set_time_limit(10m)
  recall = on_task(on_two, ann, :recall([]))
  expect_made_once(on_offer(card_for_africa, cy, :accept(none)), [recall], status: 200)
}

test "a late retry doesn't make an offer again after a recall" {
  set_time_limit(10m)
  offering = on_task(local, di, :offer(africa.id, as_home: false))
  with_server(() => {
    var mirror = regions.set_up()
    _ = simulate(only: [:lost_reply], () => send_with_key(mirror, offering))
    made = send_with_key(mirror, offering)
    mirror.model.last_offer = made.int_at("id") - 1  // A try that's rolled back uses up an id.
    expect made.status() == mirror.model.answer(offering)
    mirror.step(on_task(local, ann, :recall([])))

    expect send_with_key(mirror, offering).body == made.body
    expect mirror.server_picture() == picture_of(mirror.model)
  })
}
