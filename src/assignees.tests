import tasks
import server/scenarios
import ./helpers { assignee_ids, id_of, new_board, person, with_server }

with scenarios

test "a task can be assigned to the members of any of its boards, and nobody else" {
  with_server(() => {
    (ann, bo) = (person("ann"), person("bo"))
    (europe, asia) = (new_board(ann, "Europe"), new_board(ann, "Asia"))
    asia.admit(bo)
    task = europe.add("a", europe.to_do)
    path = "/tasks/{task}/assignees/{id_of(bo)}"
    expect ann.put(path, "").text_at("code") == "no_access"

    asia.share(task, asia.to_do)
    for _ in 0..2 { expect ann.put(path, "").status() == 200 }
    expect assignee_ids(ann, task) == [id_of(bo)]

    expect ann.delete(path).status() == 204
    expect assignee_ids(ann, task).is_empty()
  })
}

test "someone who leaves a board keeps only the tasks that they still see" {
  with_server(() => {
    (ann, bo) = (person("ann"), person("bo"))
    (europe, asia) = (new_board(ann, "Europe"), new_board(ann, "Asia"))
    for board in [europe, asia] { board.admit(bo) }
    (local, on_both) = (europe.add("a", europe.done), europe.add("b", europe.to_do))
    asia.share(on_both, asia.to_do)
    for task in [local, on_both] { helpers.assign(task, [ann, bo]) }

    expect bo.delete(europe.member_path(bo)).status() == 204
    expect assignee_ids(ann, local) == [id_of(ann)]
    expect assignee_ids(ann, on_both) == [id_of(ann), id_of(bo)]
  })
}

test "someone who is assigned just as they're removed ends up unassigned" {
  with_server(() => {
    (ann, bo) = (person("ann"), person("bo"))
    board = new_board(ann, "Europe")
    board.admit(bo)
    task = board.add("a", board.to_do)
    (assignment, membership) = ("/tasks/{task}/assignees/{id_of(bo)}", board.member_path(bo))
    simulate(
      only: [],
      () => tasks.all(
        () => { expect ann.put(assignment, "").status() is 200 | 409 },
        () => { expect ann.delete(membership).status() == 204 },
      ),
    )
    expect assignee_ids(ann, task).is_empty()
  })
}
