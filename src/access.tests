import server/access_test { Customer }
import server/request_search
import server/scenarios
import server/test_db
import ./helpers {
  answer, assign, field, new_board, offer, person, recall, staff, with_server_after,
}

with scenarios

// A team with three boards. It sends each route a request that works, for the tests below to copy.
fn set_up_team(name: Str) -> Customer {
  (admin, member, leaver) = (person(name), person("{name} member"), person("{name} leaver"))
  (first, second) = (new_board(admin, "{name} first"), new_board(admin, "{name} second"))
  first.admit(member)
  first.admit(leaver, "admin")

  ids = ["a", "b", "c"].map(title => first.add("{name} {title}", first.to_do))
  for id in ids[..2] { assign(id, [admin, member, leaver]) }
  second.share(ids[0], second.to_do)
  _ = recall(admin, ids[0], keep: [second.id])
  _ = first.move(ids[1], first.to_do, before: ids[0])
  spare = admin.post("{first.path}/columns", json.object().put("name", name).finish()).int_at("id")
  _ = admin.post("{first.column_path(spare)}/move", field("before", first.done))
  _ = first.combine(spare, into: first.doing)

  // A board's name is public once it takes offers, so this one's doesn't have the team's in it.
  inbox = new_board(admin, "Inbox")
  inbox.take_offers()
  accepted = offer(admin, ids[2], inbox.id).int_at("id")
  _ = answer(admin, accepted, "accept", field("column_id", inbox.doing))
  _ = offer(admin, ids[2], inbox.id, as_home: true)
  for id in ids[..2] { _ = offer(admin, id, inbox.id) }

  for list in [
    "/boards",
    "/me/tasks",
    "{first.path}/members",
    "{inbox.path}/offers",
    "{first.column_path(first.to_do)}/cards",
  ] {
    _ = admin.get("{list}?after={admin.get("{list}?limit=1").text_at("next")}")
  }

  Customer {
    people: [admin, member],
    staff: [staff()],
    staff_only: ["POST /accounts/*"],
    refused: [
      (member, "PATCH DELETE /boards/:board"),
      (member, "POST PATCH DELETE /boards/:board/columns/*"),
    ],
    never_changes: [
      ([member], "select * from membership where board_id = {first.id} and role = 'admin'"),
    ],
    leavers: [(leaver, admin.new_request("DELETE", first.member_path(leaver), ""))],
  }
}

// Gives each table a range of its own, or the test can take a column's id for a board's.
const separate_ids: Sql = """
  select setval('board_id_seq', 1000), setval('board_column_id_seq', 2000),
    setval('task_id_seq', 3000), setval('offer_id_seq', 4000)
  """

fn with_separate_ids(scene: fn()) { with_server_after(separate_ids, scene) }

test "each route keeps teams apart" {
  set_time_limit(10m)

  access_test.run(
    with_separate_ids,
    set_up_team,
    [
      // Everyone is a colleague, whom any board's admin may look up and add to that board.
      :shared("GET /accounts"),
      :shared_input("PUT /boards/:board/members/:account", "account"),
      // A board that takes offers shows everyone its id and name, and anyone may make it one.
      :shared("GET /directory"),
      :shared_input("POST /tasks/:task/offers", "board_id"),
      // Someone who leaves a board keeps their account.
      :outlives_removal("GET /me"),
      // This would sign the test's own clients out, so accounts.tests covers it.
      :untested("POST /accounts/:id/token"),
    ],
    read_rows: test_db.rows,
  )
}

test "no sequence of requests panics, or is stopped by one of the database's rules" (
  seed: request_search.Seed,
) {
  set_time_limit(10m)
  request_search.run(with_separate_ids, seed, set_up_team)
}
