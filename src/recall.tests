// A task's home takes it back from other boards.
import json
import server/scenarios { Reply, TestClient }
import ./helpers { TestBoard, assign, field, id_of, new_board, person, recall, texts, with_server }

with scenarios

data Team {
  ann: TestClient,
  bo: TestClient,
  cy: TestClient,
  europe: TestBoard,
  asia: TestBoard,
  mine: TestBoard,
  task: Int,
}

// Ann runs Europe and Asia, and Cy is a member of Asia. The task was made on Europe, and all three
// are assigned to it. Bo shared it with his own board, Mine, before Ann removed him from Europe.
fn set_up() -> Team {
  (ann, bo, cy) = (person("ann"), person("bo"), person("cy"))
  (europe, asia, mine) = (new_board(ann, "Europe"), new_board(ann, "Asia"), new_board(bo, "Mine"))
  europe.admit(bo)
  asia.admit(cy)

  task = europe.add("T", europe.to_do)
  _ = mine.add("X", mine.to_do)
  mine.share(task, mine.to_do)
  _ = mine.add("Y", mine.to_do)
  asia.share(task, asia.to_do)
  assign(task, [ann, bo, cy])

  expect ann.delete(europe.member_path(bo)).status() == 204
  expect mine.picture() == "[X T Y] [] []"
  Team { ann, bo, cy, europe, asia, mine, task }
}

fn Team.path(self) -> Text { "/tasks/{@task}" }

// The first of `boards` is its home.
fn expect_task(reply: Reply, boards: [TestBoard], assignees: [TestClient]) {
  expect reply.status() == 200
  expect texts(reply, "cards", "board_id") == boards.map(board => "{board.id}")
  expect reply.int_at("home_board_id") == boards[0].id
  expect json.decode<List<Int>>(reply.json_at("assignee_ids")) == assignees.map(id_of)
}

fn Team.expect_unchanged(self) {
  expect_task(@ann.get(@path()), [@europe, @mine, @asia], [@ann, @bo, @cy])
}

test "a recall ends the access of someone who took the task to their own board" {
  with_server(() => {
    team = set_up()
    Team { ann, bo, cy, europe, asia, mine, task } = team
    expect_task(recall(ann, task, keep: [asia.id]), [europe, asia], [ann, cy])

    expect mine.picture() == "[X Y] [] []"
    expect bo.get(team.path()).status() == 404
    expect bo.patch(team.path(), `{"title":"Mine"}`).status() == 404
    expect bo.post("{team.path()}/finish", "").status() == 404
    expect bo.post("{mine.path}/cards", field("task_id", task)).status() == 404
    expect bo.get("/me/tasks").int_at("items.size") == 0

    expect ann.delete(europe.path).status() == 204
    expect_task(ann.get(team.path()), [asia], [ann, cy])
  })
}

test "a recall that keeps nothing leaves the task as it was, on its home alone" {
  with_server(() => {
    team = set_up()
    Team { ann, bo, cy, europe, task, .. } = team
    spare = new_board(bo, "Spare")
    spare.share(task, spare.to_do)
    expect cy.patch(team.path(), `{"description":"By Friday"}`).status() == 200
    expect cy.post("{team.path()}/finish", "").status() == 200

    reply = recall(ann, task, keep: [])
    expect_task(reply, [europe], [ann])
    expect reply.json_at("is_finished") == "true" and reply.text_at("description") == "By Friday"
    expect europe.picture() == "[] [] [T]" and spare.picture() == "[] [] []"

    again = recall(ann, task, keep: [])
    expect again.status() == 200 and again.body == reply.body
  })
}

test "only the members of a task's home may recall it, whatever boards they list" {
  body = each(`{"keep":[]}`, `{"keep":[1,2,3]}`, `{"keep":[999999]}`, `{"keep":["Asia"]}`, `{}`)
  with_server(() => {
    team = set_up()
    path = "{team.path()}/recall"
    for viewer in [team.bo, team.cy] { expect viewer.post(path, body).status() == 403 }
    for outsider in [person("di"), helpers.staff()] {
      expect outsider.post(path, body).status() == 404
    }

    team.expect_unchanged()
  })
}

test "a plain member of the home may recall a task, and keep a board that they aren't on" {
  with_server(() => {
    Team { ann, cy, europe, asia, task, .. } = set_up()
    di = person("di")
    europe.admit(di)
    expect_task(recall(di, task, keep: [asia.id]), [europe, asia], [ann, cy])
  })
}

test "keeping a board that the task isn't on gets the same refusal whether or not it exists" {
  with_server(() => {
    team = set_up()
    Team { ann, bo, asia, task, .. } = team
    first = recall(ann, task, keep: [asia.id, 999_999])
    expect first.status() == 409 and first.text_at("code") == "not_on_board"
    for other in [new_board(bo, "Spare").id, 0, -1, Int.max_value()] {
      reply = recall(ann, task, keep: [asia.id, other])
      expect reply.status() == 409 and reply.body == first.body
    }

    team.expect_unchanged()
  })
}

test "a recall has to say which boards to keep" {
  body = each(`{}`, `{"keep":null}`, `{"keep":[null]}`, `{"keep":2}`, "")
  with_server(() => {
    team = set_up()
    expect team.ann.post("{team.path()}/recall", body).status() == 400
    team.expect_unchanged()
  })
}

test "a recall may list the home or a board twice, and the task can be shared again" {
  with_server(() => {
    team = set_up()
    Team { ann, bo, cy, europe, asia, mine, task } = team
    expect_task(recall(ann, task, keep: [europe.id, mine.id, mine.id]), [europe, mine], [ann, bo])

    asia.share(task, asia.to_do)
    expect_task(cy.get(team.path()), [europe, mine, asia], [ann, bo])
  })
}

test "a board that gets a task back after a recall is the newest to have it" {
  with_server(() => {
    team = set_up()
    Team { ann, bo, cy, europe, asia, mine, task } = team
    expect recall(ann, task, keep: [asia.id]).status() == 200
    asia.admit(bo)
    mine.share(task, mine.to_do)

    expect ann.delete(europe.path).status() == 204
    expect_task(ann.get(team.path()), [asia, mine], [ann, cy])
  })
}

test "the right to recall a task passes with its home" {
  with_server(() => {
    Team { ann, bo, cy, europe, asia, mine, task } = set_up()
    di = person("di")  // She's on none of its other boards, so the home passes to the oldest.
    europe.admit(di)
    expect di.delete("{europe.path}/cards/{task}").status() == 204

    expect recall(ann, task, keep: [asia.id]).status() == 403
    expect_task(recall(bo, task, keep: [asia.id]), [mine, asia], [ann, bo, cy])
    expect mine.picture() == "[X T Y] [] []"
  })
}

test "repeating an earlier change neither undoes a recall nor shows what was written since" {
  with_server(() => {
    team = set_up()
    Team { ann, bo, europe, task, .. } = team
    sharing = ("{new_board(bo, "Spare").path}/cards", field("task_id", task))
    (sharer, editor) =
      (bo.with_header("idempotency-key", "a"), bo.with_header("idempotency-key", "b"))
    first = sharer.post(sharing.0, sharing.1)
    expect first.status() == 201 and editor.patch(team.path(), `{"title":"U"}`).status() == 200

    expect recall(ann, task, keep: []).status() == 200
    expect ann.patch(team.path(), `{"title":"Private"}`).status() == 200

    expect sharer.post(sharing.0, sharing.1).body == first.body
    expect editor.patch(team.path(), `{"title":"U"}`).text_at("code") == "already_done"
    expect_task(ann.get(team.path()), [europe], [ann])
    expect europe.picture() == "[Private] [] []"
  })
}
