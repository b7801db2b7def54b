// A task's home takes it back from other boards.
import server/scenarios
import ./company { Company, set_up }
import ./helpers { assign, expect_task, field, new_board, recall, with_server }

with scenarios

// Cy is a member of Asia, which has the task too, and he, Ann and Bo are assigned to it. Bo shared
// it with Mine, before Ann removed him from Europe.
fn after_bo_took_the_task() -> Company {
  cast = set_up()
  Company { ann, bo, cy, europe, asia, mine, task, .. } = cast
  asia.admit(cy)

  _ = mine.add("X", mine.to_do)
  mine.share(task, mine.to_do)
  _ = mine.add("Y", mine.to_do)
  asia.share(task, asia.to_do)
  assign(task, [ann, bo, cy])

  expect ann.delete(europe.member_path(bo)).status() == 204
  expect mine.picture() == "[X T Y] [] []"
  cast
}

fn expect_unchanged(cast: Company) {
  Company { ann, bo, cy, europe, asia, mine, .. } = cast
  expect_task(ann.get(cast.task_path()), home: europe, boards: [europe, mine, asia], assignees: [
    ann,
    bo,
    cy,
  ])
}

test "a recall ends the access of someone who took the task to their own board" {
  with_server(() => {
    cast = after_bo_took_the_task()
    Company { ann, bo, cy, europe, asia, mine, task, .. } = cast
    expect_task(
      recall(ann, task, keep: [asia.id]),
      home: europe,
      boards: [europe, asia],
      assignees: [ann, cy],
    )

    expect mine.picture() == "[X Y] [] []"
    expect bo.get(cast.task_path()).status() == 404
    expect bo.patch(cast.task_path(), `{"title":"Mine"}`).status() == 404
    expect bo.post("{cast.task_path()}/finish", "").status() == 404
    expect bo.post("{mine.path}/cards", field("task_id", task)).status() == 404
    expect bo.get("/me/tasks").int_at("items.size") == 0

    expect ann.delete(europe.path).status() == 204
    expect_task(ann.get(cast.task_path()), home: asia, boards: [asia], assignees: [ann, cy])
  })
}

test "a recall that keeps nothing leaves the task as it was, on its home alone" {
  with_server(() => {
    cast = after_bo_took_the_task()
    Company { ann, bo, cy, europe, task, .. } = cast
    spare = new_board(bo, "Spare")
    spare.share(task, spare.to_do)
    expect cy.patch(cast.task_path(), `{"description":"By Friday"}`).status() == 200
    expect cy.post("{cast.task_path()}/finish", "").status() == 200

    reply = recall(ann, task, keep: [])
    expect_task(reply, home: europe, boards: [europe], assignees: [ann])
    expect reply.json_at("is_finished") == "true" and reply.text_at("description") == "By Friday"
    expect europe.picture() == "[] [] [T]" and spare.picture() == "[] [] []"

    again = recall(ann, task, keep: [])
    expect again.status() == 200 and again.body == reply.body
  })
}

test "only the members of a task's home may recall it, whatever boards they list" {
  body = each(`{"keep":[]}`, `{"keep":[1,2,3]}`, `{"keep":[999999]}`, `{"keep":["Asia"]}`, `{}`)
  with_server(() => {
    cast = after_bo_took_the_task()
    path = "{cast.task_path()}/recall"
    for viewer in [cast.bo, cast.cy] { expect viewer.post(path, body).status() == 403 }
    for outsider in [cast.di, helpers.staff()] { expect outsider.post(path, body).status() == 404 }

    expect_unchanged(cast)
  })
}

test "a plain member of the home may recall a task, and keep a board that they aren't on" {
  with_server(() => {
    Company { ann, cy, di, europe, asia, task, .. } = after_bo_took_the_task()
    europe.admit(di)
    expect_task(
      recall(di, task, keep: [asia.id]),
      home: europe,
      boards: [europe, asia],
      assignees: [ann, cy],
    )
  })
}

test "keeping a board that the task isn't on gets the same refusal whether or not it exists" {
  with_server(() => {
    cast = after_bo_took_the_task()
    Company { ann, bo, asia, task, .. } = cast
    first = recall(ann, task, keep: [asia.id, 999_999])
    expect first.status() == 409 and first.text_at("code") == "not_on_board"
    for other in [new_board(bo, "Spare").id, 0, -1, Int.max_value()] {
      reply = recall(ann, task, keep: [asia.id, other])
      expect reply.status() == 409 and reply.body == first.body
    }

    expect_unchanged(cast)
  })
}

test "a recall has to say which boards to keep" {
  body = each(`{}`, `{"keep":null}`, `{"keep":[null]}`, `{"keep":2}`, "")
  with_server(() => {
    cast = after_bo_took_the_task()
    expect cast.ann.post("{cast.task_path()}/recall", body).status() == 400
    expect_unchanged(cast)
  })
}

test "a recall may list the home or a board twice, and the task can be shared again" {
  with_server(() => {
    cast = after_bo_took_the_task()
    Company { ann, bo, cy, europe, asia, mine, task, .. } = cast
    expect_task(
      recall(ann, task, keep: [europe.id, mine.id, mine.id]),
      home: europe,
      boards: [europe, mine],
      assignees: [ann, bo],
    )

    asia.share(task, asia.to_do)
    expect_task(cy.get(cast.task_path()), home: europe, boards: [europe, mine, asia], assignees: [
      ann,
      bo,
    ])
  })
}

test "a board that gets a task back after a recall is the newest to have it" {
  with_server(() => {
    cast = after_bo_took_the_task()
    Company { ann, bo, cy, europe, asia, mine, task, .. } = cast
    expect recall(ann, task, keep: [asia.id]).status() == 200
    asia.admit(bo)
    mine.share(task, mine.to_do)

    expect ann.delete(europe.path).status() == 204
    expect_task(ann.get(cast.task_path()), home: asia, boards: [asia, mine], assignees: [ann, cy])
  })
}

test "the right to recall a task passes with its home" {
  with_server(() => {
    Company { ann, bo, cy, di, europe, asia, mine, task, .. } = after_bo_took_the_task()
    europe.admit(di)  // She's on none of its other boards, so the home passes to the oldest.
    expect di.delete("{europe.path}/cards/{task}").status() == 204

    expect recall(ann, task, keep: [asia.id]).status() == 403
    expect_task(recall(bo, task, keep: [asia.id]), home: mine, boards: [mine, asia], assignees: [
      ann,
      bo,
      cy,
    ])
    expect mine.picture() == "[X T Y] [] []"
  })
}

test "repeating an earlier change neither undoes a recall nor shows what was written since" {
  with_server(() => {
    cast = after_bo_took_the_task()
    Company { ann, bo, europe, task, .. } = cast
    sharing = ("{new_board(bo, "Spare").path}/cards", field("task_id", task))
    (sharer, editor) =
      (bo.with_header("idempotency-key", "a"), bo.with_header("idempotency-key", "b"))
    first = sharer.post(sharing.0, sharing.1)
    expect first.status() == 201 and editor.patch(cast.task_path(), `{"title":"U"}`).status() == 200

    expect recall(ann, task, keep: []).status() == 200
    expect ann.patch(cast.task_path(), `{"title":"Private"}`).status() == 200

    expect sharer.post(sharing.0, sharing.1).body == first.body
    expect editor.patch(cast.task_path(), `{"title":"U"}`).text_at("code") == "already_done"
    expect_task(ann.get(cast.task_path()), home: europe, boards: [europe], assignees: [ann])
    expect europe.picture() == "[Private] [] []"
  })
}
