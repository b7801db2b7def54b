import server/access_test { Customer }
import server/request_search
import server/scenarios
import server/test_db
import ./helpers { assign, field, new_board, person, recall, staff, with_server }

with scenarios

// A team with two boards. It sends each route a request that works, for the tests below to copy.
fn set_up_team(name: Str) -> Customer {
  (admin, member, leaver) = (person(name), person("{name} member"), person("{name} leaver"))
  (first, second) = (new_board(admin, "{name} first"), new_board(admin, "{name} second"))
  first.admit(member)
  first.admit(leaver, "admin")

  ids = ["a", "b", "c"].map(title => first.add("{name} {title}", first.to_do))
  for id in ids[..2] { assign(id, [admin, member, leaver]) }
  second.share(ids[0], second.to_do)
  _ = recall(admin, ids[0], keep: [second.id])
  _ = first.move(ids[1], first.to_do, before: ids[0])
  spare = admin.post("{first.path}/columns", json.object().put("name", name).finish()).int_at("id")
  _ = admin.post("{first.column_path(spare)}/move", field("before", first.done))
  _ = first.combine(spare, into: first.doing)

  for list in [
    "/boards",
    "/me/tasks",
    "{first.path}/members",
    "{first.column_path(first.to_do)}/cards",
  ] {
    _ = admin.get("{list}?after={admin.get("{list}?limit=1").text_at("next")}")
  }

  Customer {
    people: [admin, member],
    staff: [staff()],
    staff_only: ["POST /accounts/*"],
    refused: [
      (member, "PATCH DELETE /boards/:board"),
      (member, "POST PATCH DELETE /boards/:board/columns/*"),
    ],
    never_changes: [
      ([member], "select * from membership where board_id = {first.id} and role = 'admin'"),
    ],
    leavers: [(leaver, admin.new_request("DELETE", first.member_path(leaver), ""))],
  }
}

test "each route keeps teams apart" {
  set_time_limit(10m)

  access_test.run(
    with_server,
    set_up_team,
    [
      // Everyone is a colleague, whom any board's admin may look up and add to that board.
      :shared("GET /accounts"),
      :shared_input("PUT /boards/:board/members/:account", "account"),
      // A board that takes offers shows everyone its id and name.
      :shared("GET /directory"),
      // Someone who leaves a board keeps their account.
      :outlives_removal("GET /me"),
      // This would sign the test's own clients out, so accounts.tests covers it.
      :untested("POST /accounts/:id/token"),
    ],
    read_rows: test_db.rows,
  )
}

test "no sequence of requests panics, or is stopped by one of the database's rules" (
  seed: request_search.Seed,
) {
  set_time_limit(10m)
  request_search.run(with_server, seed, set_up_team)
}
