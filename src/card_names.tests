// The names of the board and the column on each of a task's cards.
import json { Json }
import tasks
import server/scenarios { Reply, TestClient }
import ./helpers {
  TestBoard, answer, assign, field, new_board, offer, person, recall, staff, texts, with_server,
}

with scenarios

data Team { ann: TestClient, bo: TestClient, europe: TestBoard, asia: TestBoard, task: Int }

// Ann runs Europe and Asia, and Bo is a member of both. The task was made on Europe, shared with
// Asia and assigned to Bo.
fn set_up() -> Team {
  (ann, bo) = (person("ann"), person("bo"))
  (europe, asia) = (new_board(ann, "Europe"), new_board(ann, "Asia"))
  for board in [europe, asia] { board.admit(bo) }
  task = europe.add("T", europe.to_do)
  asia.share(task, asia.to_do)
  assign(task, [bo])
  Team { ann, bo, europe, asia, task }
}

fn Team.path(self) -> Text { "/tasks/{@task}" }

fn Team.rename(self, path: Str, name: Str) {
  expect @ann.patch(path, json.object().put("name", name).finish()).status() == 200
}

data Names is Json { board_name: Text?, column_name: Text? }

// Returns each card as in "Europe/To do", with a question mark for a name that's left out.
fn names(reply: Reply, at: Str = "cards") -> List<Text> {
  cards = json.decode<List<Names>>(reply.json_at(at))
  cards.map(card => "{card.board_name else "?"}/{card.column_name else "?"}")
}

// Returns the cards of the one task in Bo's list.
fn Team.listed(self) -> List<Text> {
  list = @bo.get("/me/tasks")
  expect texts(list, "items", "id") == ["{@task}"]
  names(list, at: "items.0.cards")
}

test "each card has its names beside its ids, wherever the task is read" {
  with_server(() => {
    team = set_up()
    Team { bo, europe, asia, .. } = team
    shown = `{"id":1,"title":"T","description":"","is_finished":false,"home_board_id":1,"cards":[`
      + `{"board_id":1,"board_name":"Europe","column_id":1,"column_name":"To do"},`
      + `{"board_id":2,"board_name":"Asia","column_id":4,"column_name":"To do"}],`
      + `"assignee_ids":[3]}`
    expect bo.get(team.path()).body == shown
    expect bo.get("/me/tasks").json_at("items") == "[{shown}]"
    for board in [europe, asia] {
      expect bo.get("{board.column_path(board.to_do)}/cards").json_at("items") == "[{shown}]"
    }
  })
}

test "a rename shows at once, exactly as it was saved" {
  with_server(() => {
    team = set_up()
    team.rename(team.asia.path, `東京 "HQ"`)
    team.rename(team.asia.column_path(team.asia.to_do), "Inbox")
    expect team.listed() == ["Europe/To do", `東京 "HQ"/Inbox`]

    for name in [" ", "null", ` <a> \ {b}, 'c' `, "e\u{301}\n", "🌍".repeat(100)] {
      team.rename(team.europe.path, name)
      team.rename(team.asia.column_path(team.asia.to_do), name)
      expect team.listed() == ["{name}/To do", `東京 "HQ"/` + name]
    }
  })
}

test "the reply to a change names the columns that the task is in after it" {
  with_server(() => {
    team = set_up()
    Team { bo, asia, task, .. } = team
    moved = bo.post("{asia.path}/cards/{task}/move", field("column_id", asia.doing))
    expect names(moved) == ["Europe/To do", "Asia/Doing"]
    expect names(bo.patch(team.path(), `{"title":"U"}`)) == ["Europe/To do", "Asia/Doing"]

    team.rename(asia.column_path(asia.done), "Shipped")
    expect names(bo.post("{team.path()}/finish", "")) == ["Europe/Done", "Asia/Shipped"]
    expect names(bo.post("{team.path()}/reopen", "")) == ["Europe/To do", "Asia/To do"]
  })
}

test "the names follow a card when its column is combined, and go with its board" {
  with_server(() => {
    team = set_up()
    Team { ann, europe, .. } = team
    review = ann.post("{europe.path}/columns", `{"name":"Review"}`).int_at("id")
    expect europe.combine(europe.to_do, into: review).status() == 204
    expect team.listed() == ["Europe/Review", "Asia/To do"]

    expect ann.delete(europe.path).status() == 204
    expect team.listed() == ["Asia/To do"]
  })
}

test "two of a task's boards may have the same name" {
  with_server(() => {
    Team { ann, europe, asia, task, .. } = set_up()
    second = new_board(ann, "Europe")
    second.take_offers()
    id = offer(ann, task, second.id).int_at("id")
    accepted = answer(ann, id, "accept", field("column_id", second.doing))
    expect names(accepted) == ["Europe/To do", "Asia/To do", "Europe/Doing"]
    expect texts(accepted, "cards", "board_id") == ["{europe.id}", "{asia.id}", "{second.id}"]

    expect names(recall(ann, task, keep: [asia.id])) == ["Europe/To do", "Asia/To do"]
  })
}

test "a retry repeats its first reply after a rename" {
  with_server(() => {
    team = set_up()
    Team { bo, asia, .. } = team
    keyed = bo.with_header("idempotency-key", "k")
    first = keyed.post("{asia.path}/tasks", `{"title":"U"}`)
    expect first.status() == 201 and names(first) == ["Asia/To do"]

    team.rename(asia.path, "Pacific")
    again = keyed.post("{asia.path}/tasks", `{"title":"U"}`)
    expect again.status() == 201 and again.body == first.body
    expect names(bo.get("/tasks/{first.int_at("id")}")) == ["Pacific/To do"]
  })
}

// ## Boards that the caller doesn't belong to

test "a card on someone else's board has only its ids, and any name that's in the directory" {
  with_server(() => {
    team = set_up()
    Team { ann, bo, asia, .. } = team
    expect ann.delete(asia.member_path(bo)).status() == 204
    expect bo.get(team.path()).json_at("cards.1") == `{"board_id":2,"column_id":4}`
    expect names(ann.get(team.path())) == ["Europe/To do", "Asia/To do"]

    asia.take_offers()
    expect team.listed() == ["Europe/To do", "Asia/?"]
    asia.take_offers(false)
    expect team.listed() == ["Europe/To do", "?/?"]
    asia.admit(bo)
    expect team.listed() == ["Europe/To do", "Asia/To do"]
  })
}

test "staff see no more names than anyone else" {
  with_server(() => {
    team = set_up()
    team.asia.admit(staff())
    expect names(staff().get(team.path())) == ["?/?", "Asia/To do"]
  })
}

test "accepting an offer shows neither side the other's columns" {
  with_server(() => {
    team = set_up()
    cy = person("cy")
    africa = new_board(cy, "Africa")
    africa.take_offers()
    id = offer(team.bo, team.task, africa.id, as_home: each(false, true)).int_at("id")
    expect names(answer(cy, id, "accept")) == ["?/?", "?/?", "Africa/To do"]
    expect team.listed() == ["Europe/To do", "Asia/To do", "Africa/?"]
  })
}

test "a retry doesn't show what a board has been called since the caller left it" {
  with_server(() => {
    team = set_up()
    Team { ann, bo, asia, .. } = team
    keyed = bo.with_header("idempotency-key", "k")
    first = keyed.post("{team.path()}/finish", "")
    expect ann.delete(asia.member_path(bo)).status() == 204
    for path in [asia.path, asia.column_path(asia.done)] { team.rename(path, "Secret") }
    expect keyed.post("{team.path()}/finish", "").body == first.body
  })
}

test "someone who is removed as they read or change a task never sees a later name" {
  set_time_limit(10m)
  is_change = each(false, true)
  with_server(() => {
    team = set_up()
    Team { ann, bo, asia, .. } = team
    membership = asia.member_path(bo)
    (reply, _) = simulate(
      only: [],
      () => tasks.all(
        () => if is_change { bo.patch(team.path(), `{"title":"U"}`) } else { bo.get(team.path()) },
        () => {
          expect ann.delete(membership).status() == 204
          for path in [asia.path, asia.column_path(asia.to_do)] { team.rename(path, "Secret") }
        },
      ),
    )

    if names(reply) != ["Europe/To do", "Asia/To do"] {
      expect names(reply) == ["Europe/To do", "?/?"]
    }
  })
}
