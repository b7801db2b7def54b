import tasks
import server/scenarios { TestClient, anonymous, kill, start }
import ./company { Company, set_up }
import ./helpers {
  id_of, new_board, offer, person, staff, texts, with_server, with_token, with_upgrade,
}

with scenarios

test "only staff hand out tokens, and a new token ends the last one" {
  with_server(() => {
    ann = person("ann")
    path = "/accounts/{id_of(ann)}/token"
    expect ann.get("/me").text_at("name") == "ann"
    expect ann.post(path, "").status() == 403
    expect staff().post(path, "").status() == 201
    expect ann.get("/me").status() == 401
  })
}

test "a retry issues another token, which ends the first" {
  with_server(() => {
    Company { di, .. } = set_up()
    (path, retrying) = ("/accounts/{id_of(di)}/token", staff().with_header("idempotency-key", "k"))
    (first, second) = (retrying.post(path, ""), retrying.post(path, ""))
    expect first.status() == 201 and second.status() == 201
    expect with_token("di", first.text_at("token")).get("/me").status() == 401
    expect with_token("di", second.text_at("token")).get("/me").text_at("name") == "di"
  })
}

test "nobody can issue account 1 a token" {
  with_server(() => {
    (ann, deputy) = (person("ann"), person("deputy", role: "staff"))
    for manager in [staff(), deputy] {
      reply = manager.post("/accounts/1/token", "")
      expect reply.status() == 409 and reply.text_at("code") == "admin_account"
    }

    expect ann.post("/accounts/1/token", "").status() == 403
    expect id_of(staff()) == 1
    expect deputy.post("/accounts/{id_of(ann)}/token", "").status() == 201
  })
}

// Account 1 and Ann have each been issued a token, and account 1 has a board with a task.
const issued_earlier: Sql = """
  do $$ begin
    update account set token_hash = sha256('issued-to-account-1');
    insert into account (name, role, token_hash) values ('ann', 'member', sha256('issued-to-ann'));
    insert into board (name, created_by) values ('Europe', 1);
    insert into membership values (1, 1, 'admin');
    insert into board_column (board_id, name, is_finished, position)
      values (1, 'To do', false, 1), (1, 'Done', true, 2);
    insert into task (title, description, is_finished, home_board_id) values ('a', '', false, 1);
    insert into card (task_id, board_id, column_id, is_finished, position)
      values (1, 1, 1, false, 1);
    insert into assignee (task_id, account_id) values (1, 1);
  end $$
  """

test "upgrading ends the token that account 1 was issued, and takes nothing else" {
  with_upgrade(added: "admin_has_no_token", issued_earlier, () => {
    expect with_token("spare", "issued-to-account-1").get("/me").status() == 401
    expect id_of(with_token("ann", "issued-to-ann")) == 2
    expect id_of(staff()) == 1
    expect texts(staff().get("/boards"), "items", "name") == ["Europe"]
    expect texts(staff().get("/me/tasks"), "items", "title") == ["a"]
  })
}

test "changing ADMIN_TOKEN ends the last one" {
  with_server(() => {
    kill()
    start(["ADMIN_TOKEN=the-next-admin-token"])
    expect staff().get("/me").status() == 401
    expect id_of(with_token("admin", "the-next-admin-token")) == 1
  })
}

test "whoever is signed in sees their colleagues' names, and nothing else of them" {
  with_server(() => {
    reply = person("美咲").get("/accounts")
    expect texts(reply, "items", "name") == ["admin", "美咲"]
    expect reply.json_at("items.0") == `{"id":1,"name":"admin"}`
    expect anonymous().get("/accounts").status() == 401
  })
}

// Begins a request, has the client's token replaced while its body is on the way, and returns the
// request's status.
fn send_as_token_ends(client: TestClient, method: Str, path: Str, body: Str = "\{}") -> Int {
  replacing = "/accounts/{id_of(client)}/token"
  (status, _) = tasks.all(
    () => client.with_slow_body(2s).call(method, path, body).status(),
    () => {
      _ = tasks.sleep(1s)
      expect staff().post(replacing, "").status() == 201
    },
  )
  status
}

test "staff whose token is replaced can't take the account back by a request that they began" {
  with_server(() => {
    leaver = person("leaver", role: "staff")
    expect send_as_token_ends(leaver, "POST", "/accounts/{id_of(leaver)}/token") == 401
  })
}

// There's a route here for each kind of caller in access.stet.
test "no change is made under a token that has ended since the request began" {
  (method, path, body) = each(
    ("POST", "/accounts", `{"name":"Spare","role":"staff"}`),
    ("POST", "/boards", `{"name":"Mine"}`),
    ("POST", "/boards/1/tasks", `{"title":"b"}`),
    ("PATCH", "/boards/1", `{"name":"Mine"}`),
    ("PATCH", "/tasks/1", `{"title":"b"}`),
    ("POST", "/tasks/1/recall", `{"keep":[]}`),
    ("POST", "/offers/1/accept", `{}`),
    ("POST", "/offers/1/withdraw", `{}`),
  )
  with_server(() => {
    leaver = person("leaver", role: "staff")
    board = new_board(leaver, "Europe")
    inbox = new_board(leaver, "Inbox")
    inbox.take_offers()
    expect offer(leaver, board.add("a", board.to_do), inbox.id).status() == 201
    expect send_as_token_ends(leaver, method, path, body) == 401
  })
}
