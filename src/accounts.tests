import tasks
import server/scenarios { TestClient, anonymous }
import ./helpers { id_of, new_board, person, staff, texts, with_server }

with scenarios

test "only staff hand out tokens, and a new token ends the last one" {
  with_server(() => {
    ann = person("ann")
    path = "/accounts/{id_of(ann)}/token"
    expect ann.get("/me").text_at("name") == "ann"
    expect ann.post(path, "").status() == 403
    expect staff().post(path, "").status() == 201
    expect ann.get("/me").status() == 401
  })
}

test "nobody can issue account 1 a token" {
  with_server(() => {
    (ann, deputy) = (person("ann"), person("deputy", role: "staff"))
    for manager in [staff(), deputy] {
      reply = manager.post("/accounts/1/token", "")
      expect reply.status() == 409 and reply.text_at("code") == "admin_account"
    }

    expect ann.post("/accounts/1/token", "").status() == 403
    expect id_of(staff()) == 1
    expect deputy.post("/accounts/{id_of(ann)}/token", "").status() == 201
  })
}

test "whoever is signed in sees their colleagues' names, and nothing else of them" {
  with_server(() => {
    reply = person("美咲").get("/accounts")
    expect texts(reply, "items", "name") == ["admin", "美咲"]
    expect reply.json_at("items.0") == `{"id":1,"name":"admin"}`
    expect anonymous().get("/accounts").status() == 401
  })
}

// Begins a request, has the client's token replaced while its body is on the way, and returns the
// request's status.
fn send_as_token_ends(client: TestClient, method: Str, path: Str, body: Str = "\{}") -> Int {
  replacing = "/accounts/{id_of(client)}/token"
  (status, _) = tasks.all(
    () => client.with_slow_body(2s).call(method, path, body).status(),
    () => {
      _ = tasks.sleep(1s)
      expect staff().post(replacing, "").status() == 201
    },
  )
  status
}

test "staff whose token is replaced can't take the account back by a request that they began" {
  with_server(() => {
    leaver = person("leaver", role: "staff")
    expect send_as_token_ends(leaver, "POST", "/accounts/{id_of(leaver)}/token") == 401
  })
}

// There's a route here for each kind of caller in access.stet.
test "no change is made under a token that has ended since the request began" {
  (method, path, body) = each(
    ("POST", "/accounts", `{"name":"Spare","role":"staff"}`),
    ("POST", "/boards", `{"name":"Mine"}`),
    ("POST", "/boards/1/tasks", `{"title":"b"}`),
    ("PATCH", "/boards/1", `{"name":"Mine"}`),
    ("PATCH", "/tasks/1", `{"title":"b"}`),
  )
  with_server(() => {
    leaver = person("leaver", role: "staff")
    board = new_board(leaver, "Europe")
    _ = board.add("a", board.to_do)
    expect send_as_token_ends(leaver, method, path, body) == 401
  })
}
