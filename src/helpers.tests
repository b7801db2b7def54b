// What the scenes share. Each runs the real server beside an empty database.
import json
import sql
import server/db { Schema }
import server/scenarios { Reply, TestClient, as_user }
import server/test_db
import ./database
import ./main

pub const admin_token: Str = "the-admin-token-for-tests"

fn run_main(steps: [db.Step], inserts: [Sql], scene: fn()) {
  test_db.run(main.main, steps, settings: ["ADMIN_TOKEN={admin_token}"], inserts: inserts, scene)
}

pub fn with_server(scene: fn()) { run_main(database.Migrations.steps, [], scene) }

// Like `with_server`, once `setup` has run on the database.
pub fn with_server_after(setup: Sql, scene: fn()) {
  run_main(database.Migrations.steps, [setup], scene)
}

// Has the server upgrade a database from just before the step that added `added`, which is the name
// of a column, a constraint or the like. `rows` has to be one statement, since the database's rules
// are checked after each.
pub fn with_upgrade(added: Str, rows: Sql, scene: fn()) {
  steps = database.Migrations.steps
  at = steps.find_where(step => step.statement().with_placeholders().contains(added))
    else panic("no step adds that")
  run_main(steps[..at], [rows], scene)
}

pub fn with_token(name: Str, token: Str) -> TestClient {
  as_user(name).with_header("authorization", "Bearer {token}")
}

pub fn staff() -> TestClient { with_token("admin", admin_token) }

// Adds an account, and returns a client that's signed in to it.
pub fn person(name: Str, role: Str = "member") -> TestClient {
  body = json.object().put("name", name).put("role", role).finish()
  id = staff().post("/accounts", body).int_at("id")
  with_token(name, staff().post("/accounts/{id}/token", "").text_at("token"))
}

pub fn id_of(client: TestClient) -> Int { client.get("/me").int_at("id") }

// Returns a JSON body that has just this field.
pub fn field(name: Str, id: Int) -> Text { json.object().put(name, id).finish() }

// Returns one field of each item of a list in the reply.
pub fn texts(reply: Reply, list: Str, field: Str) -> List<Text> {
  List.filled_by(reply.int_at("{list}.size"), i => reply.text_at("{list}.{i}.{field}"))
}

pub data TestBoard { id: Int, path: Text, admin: TestClient, to_do: Int, doing: Int, done: Int }

pub fn new_board(admin: TestClient, name: Str) -> TestBoard {
  reply = admin.post("/boards", json.object().put("name", name).finish())
  id = reply.int_at("id")
  TestBoard {
    id,
    path: "/boards/{id}",
    admin,
    to_do: reply.int_at("columns.0.id"),
    doing: reply.int_at("columns.1.id"),
    done: reply.int_at("columns.2.id"),
  }
}

pub fn TestBoard.member_path(self, client: TestClient) -> Text { "{@path}/members/{id_of(client)}" }

pub fn TestBoard.admit(self, client: TestClient, role: Str = "member") {
  body = json.object().put("role", role).finish()
  expect @admin.put(@member_path(client), body).status() == 200
}

pub fn TestBoard.take_offers(self, is_on: Bool = true) {
  expect @admin.patch(@path, json.object().put("takes_offers", is_on).finish()).status() == 200
}

pub fn TestBoard.column_path(self, column: Int) -> Text { "{@path}/columns/{column}" }

pub fn TestBoard.cards_path(self, column: Int) -> Text { "{@column_path(column)}/cards" }

pub fn TestBoard.column_names(self) -> List<Text> { texts(@admin.get(@path), "columns", "name") }

// Adds a task, and returns its id.
pub fn TestBoard.add(self, title: Str, column: Int) -> Int {
  body = json.object().put("title", title).put("column_id", column).finish()
  @admin.post("{@path}/tasks", body).int_at("id")
}

pub fn TestBoard.share(self, task: Int, column: Int) {
  body = json.object().put("task_id", task).put("column_id", column).finish()
  expect @admin.post("{@path}/cards", body).status() == 201
}

pub fn TestBoard.move(self, task: Int, column: Int, before: Int? = none) -> Reply {
  body = json.object().put("column_id", column).put("before", before).finish()
  @admin.post("{@path}/cards/{task}/move", body)
}

pub fn TestBoard.combine(self, column: Int, into: Int) -> Reply {
  @admin.post("{@column_path(column)}/combine", field("into", into))
}

pub fn TestBoard.home_of(self, task: Int) -> Int {
  @admin.get("/tasks/{task}").int_at("home_board_id")
}

// Returns the titles in each column, as in "[a b] [] [c]".
pub fn TestBoard.picture(self) -> Text {
  columns = texts(@admin.get(@path), "columns", "id").map(column => {
    titles = texts(@admin.get("{@path}/columns/{column}/cards"), "items", "title")
    "[{titles.join(" ")}]"
  })

  columns.join(" ")
}

// Has each of these people take the task on.
pub fn assign(task: Int, people: [TestClient]) {
  for client in people {
    expect client.put("/tasks/{task}/assignees/{id_of(client)}", "").status() == 200
  }
}

pub fn recall(client: TestClient, task: Int, keep: [Int]) -> Reply {
  client.post("/tasks/{task}/recall", json.object().put("keep", keep).finish())
}

pub fn offer(client: TestClient, task: Int, board: Int, as_home: Bool = false) -> Reply {
  body = json.object().put("board_id", board).put("as_home", as_home).finish()
  client.post("/tasks/{task}/offers", body)
}

// `verb` is "accept", "decline" or "withdraw".
pub fn answer(client: TestClient, id: Int, verb: Str, body: Str = "\{}") -> Reply {
  client.post("/offers/{id}/{verb}", body)
}

pub fn assignee_ids(viewer: TestClient, task: Int) -> List<Int> {
  json.decode<List<Int>>(viewer.get("/tasks/{task}").json_at("assignee_ids"))
}

// Returns the titles of the offers that wait at the board.
pub fn waiting_at(board: TestBoard) -> List<Text> {
  texts(board.admin.get("{board.path}/offers"), "items", "title")
}

pub fn expect_conflict(reply: Reply, code: Str) {
  expect reply.status() == 409 and reply.text_at("code") == code
}

pub fn expect_task(
  reply: Reply,
  home: TestBoard,
  boards: [TestBoard],
  assignees: [TestClient] = [],
) {
  expect reply.status() == 200 and reply.int_at("home_board_id") == home.id
  expect texts(reply, "cards", "board_id") == boards.map(board => "{board.id}")
  expect json.decode<List<Int>>(reply.json_at("assignee_ids")) == assignees.map(id_of)
}
