// The names of the board and the column on each of a task's cards.
import json { Json }
import tasks
import server/scenarios { Reply, TestClient }
import ./company { Company, set_up }
import ./helpers { answer, assign, field, new_board, offer, recall, staff, texts, with_server }

with scenarios

// Bo is a member of Asia too. The task has been shared with that, and assigned to him.
fn after_sharing() -> Company {
  cast = set_up()
  cast.asia.admit(cast.bo)
  cast.asia.share(cast.task, cast.asia.to_do)
  assign(cast.task, [cast.bo])
  cast
}

fn rename(admin: TestClient, path: Str, name: Str) {
  expect admin.patch(path, json.object().put("name", name).finish()).status() == 200
}

data Names is Json { board_name: Text?, column_name: Text? }

// Returns each card as in "Europe/To do", with a question mark for a name that's left out.
fn names(reply: Reply, at: Str = "cards") -> List<Text> {
  cards = json.decode<List<Names>>(reply.json_at(at))
  cards.map(card => "{card.board_name else "?"}/{card.column_name else "?"}")
}

// Returns the cards of the one task in Bo's list.
fn listed(cast: Company) -> List<Text> {
  list = cast.bo.get("/me/tasks")
  expect texts(list, "items", "id") == ["{cast.task}"]
  names(list, at: "items.0.cards")
}

test "each card has its names beside its ids, wherever the task is read" {
  with_server(() => {
    cast = after_sharing()
    Company { bo, europe, asia, .. } = cast
    shown = `{"id":1,"title":"T","description":"","is_finished":false,"home_board_id":1,"cards":[`
      + `{"board_id":1,"board_name":"Europe","column_id":1,"column_name":"To do"},`
      + `{"board_id":2,"board_name":"Asia","column_id":4,"column_name":"To do"}],`
      + `"assignee_ids":[3]}`
    expect bo.get(cast.task_path()).body == shown
    expect bo.get("/me/tasks").json_at("items") == "[{shown}]"
    for board in [europe, asia] {
      expect bo.get("{board.column_path(board.to_do)}/cards").json_at("items") == "[{shown}]"
    }
  })
}

test "a rename shows at once, exactly as it was saved" {
  with_server(() => {
    cast = after_sharing()
    rename(cast.ann, cast.asia.path, `東京 "HQ"`)
    rename(cast.ann, cast.asia.column_path(cast.asia.to_do), "Inbox")
    expect listed(cast) == ["Europe/To do", `東京 "HQ"/Inbox`]

    for name in [" ", "null", ` <a> \ {b}, 'c' `, "e\u{301}\n", "🌍".repeat(100)] {
      rename(cast.ann, cast.europe.path, name)
      rename(cast.ann, cast.asia.column_path(cast.asia.to_do), name)
      expect listed(cast) == ["{name}/To do", `東京 "HQ"/` + name]
    }
  })
}

test "the reply to a change names the columns that the task is in after it" {
  with_server(() => {
    cast = after_sharing()
    Company { bo, asia, task, .. } = cast
    moved = bo.post("{asia.path}/cards/{task}/move", field("column_id", asia.doing))
    expect names(moved) == ["Europe/To do", "Asia/Doing"]
    expect names(bo.patch(cast.task_path(), `{"title":"U"}`)) == ["Europe/To do", "Asia/Doing"]

    rename(cast.ann, asia.column_path(asia.done), "Shipped")
    expect names(bo.post("{cast.task_path()}/finish", "")) == ["Europe/Done", "Asia/Shipped"]
    expect names(bo.post("{cast.task_path()}/reopen", "")) == ["Europe/To do", "Asia/To do"]
  })
}

test "the names follow a card when its column is combined, and go with its board" {
  with_server(() => {
    cast = after_sharing()
    Company { ann, europe, .. } = cast
    review = ann.post("{europe.path}/columns", `{"name":"Review"}`).int_at("id")
    expect europe.combine(europe.to_do, into: review).status() == 204
    expect listed(cast) == ["Europe/Review", "Asia/To do"]

    expect ann.delete(europe.path).status() == 204
    expect listed(cast) == ["Asia/To do"]
  })
}

test "two of a task's boards may have the same name" {
  with_server(() => {
    Company { ann, europe, asia, task, .. } = after_sharing()
    second = new_board(ann, "Europe")
    second.take_offers()
    id = offer(ann, task, second.id).int_at("id")
    accepted = answer(ann, id, "accept", field("column_id", second.doing))
    expect names(accepted) == ["Europe/To do", "Asia/To do", "Europe/Doing"]
    expect texts(accepted, "cards", "board_id") == ["{europe.id}", "{asia.id}", "{second.id}"]

    expect names(recall(ann, task, keep: [asia.id])) == ["Europe/To do", "Asia/To do"]
  })
}

test "a retry repeats its first reply after a rename" {
  with_server(() => {
    cast = after_sharing()
    Company { bo, asia, .. } = cast
    keyed = bo.with_header("idempotency-key", "k")
    first = keyed.post("{asia.path}/tasks", `{"title":"U"}`)
    expect first.status() == 201 and names(first) == ["Asia/To do"]

    rename(cast.ann, asia.path, "Pacific")
    again = keyed.post("{asia.path}/tasks", `{"title":"U"}`)
    expect again.status() == 201 and again.body == first.body
    expect names(bo.get("/tasks/{first.int_at("id")}")) == ["Pacific/To do"]
  })
}

// ## Boards that the caller doesn't belong to

test "a card on someone else's board has only its ids, and any name that's in the directory" {
  with_server(() => {
    cast = after_sharing()
    Company { ann, bo, asia, .. } = cast
    expect ann.delete(asia.member_path(bo)).status() == 204
    expect bo.get(cast.task_path()).json_at("cards.1") == `{"board_id":2,"column_id":4}`
    expect names(ann.get(cast.task_path())) == ["Europe/To do", "Asia/To do"]

    asia.take_offers()
    expect listed(cast) == ["Europe/To do", "Asia/?"]
    asia.take_offers(false)
    expect listed(cast) == ["Europe/To do", "?/?"]
    asia.admit(bo)
    expect listed(cast) == ["Europe/To do", "Asia/To do"]
  })
}

test "staff see no more names than anyone else" {
  with_server(() => {
    cast = after_sharing()
    cast.asia.admit(staff())
    expect names(staff().get(cast.task_path())) == ["?/?", "Asia/To do"]
  })
}

test "accepting an offer shows neither side the other's columns" {
  with_server(() => {
    cast = after_sharing()
    Company { cy, africa, .. } = cast
    id = offer(cast.bo, cast.task, africa.id, as_home: each(false, true)).int_at("id")
    expect names(answer(cy, id, "accept")) == ["?/?", "?/?", "Africa/To do"]
    expect listed(cast) == ["Europe/To do", "Asia/To do", "Africa/?"]
  })
}

test "a retry doesn't show what a board has been called since the caller left it" {
  with_server(() => {
    cast = after_sharing()
    Company { ann, bo, asia, .. } = cast
    keyed = bo.with_header("idempotency-key", "k")
    first = keyed.post("{cast.task_path()}/finish", "")
    expect ann.delete(asia.member_path(bo)).status() == 204
    for path in [asia.path, asia.column_path(asia.done)] { rename(cast.ann, path, "Secret") }
    expect keyed.post("{cast.task_path()}/finish", "").body == first.body
  })
}

test "someone who is removed as they read or change a task never sees a later name" {
  set_time_limit(10m)
  is_change = each(false, true)
  with_server(() => {
    cast = after_sharing()
    Company { ann, bo, asia, .. } = cast
    membership = asia.member_path(bo)
    (reply, _) = simulate(
      only: [],
      () => tasks.all(
        () => if is_change {
          bo.patch(cast.task_path(), `{"title":"U"}`)
        } else {
          bo.get(cast.task_path())
        },
        () => {
          expect ann.delete(membership).status() == 204
          for path in [asia.path, asia.column_path(asia.to_do)] { rename(cast.ann, path, "Secret") }
        },
      ),
    )

    if names(reply) != ["Europe/To do", "Asia/To do"] {
      expect names(reply) == ["Europe/To do", "?/?"]
    }
  })
}
