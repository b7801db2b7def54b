import server/scenarios
import ./company { Company, set_up }
import ./helpers { answer, new_board, offer, recall, with_server }

with scenarios

test "someone who was removed from a task's home doesn't get it when that's lost" {
  with_server(() => {
    Company { ann, bo, europe, asia, mine, task, .. } = set_up()
    mine.share(task, mine.to_do)
    expect ann.delete(europe.member_path(bo)).status() == 204
    asia.share(task, asia.to_do)

    removed = each(
      europe.path,
      europe.column_path(europe.to_do),
      europe.cards_path(europe.to_do),
      "{europe.path}/cards/{task}",
    )
    expect ann.delete(removed).status() == 204
    expect asia.home_of(task) == asia.id
    expect recall(bo, task, keep: []).status() == 403 and bo.delete("/tasks/{task}").status() == 403
    expect recall(ann, task, keep: []).status() == 200 and bo.get("/tasks/{task}").status() == 404
  })
}

test "a lost home passes to the oldest of the caller's boards, or else to the oldest of all" {
  with_server(() => {
    Company { ann, cy, europe, asia, mine, africa, task, .. } = set_up()
    mine.share(task, mine.to_do)
    expect answer(cy, offer(ann, task, africa.id).int_at("id"), "accept").status() == 200

    (other, pacific) = (europe.add("U", europe.to_do), new_board(ann, "Pacific"))
    for board in [mine, pacific, asia] { board.share(other, board.to_do) }

    expect ann.delete(europe.path).status() == 204
    expect mine.home_of(task) == mine.id and mine.home_of(other) == pacific.id
  })
}

test "combining a board's columns doesn't cost it its place in line for a lost home" {
  with_server(() => {
    Company { ann, europe, asia, task, .. } = set_up()
    pacific = new_board(ann, "Pacific")
    for board in [asia, pacific] { board.share(task, board.to_do) }
    expect asia.combine(asia.to_do, into: asia.done).status() == 204
    expect ann.delete(europe.path).status() == 204

    expect ann.get("/tasks/{task}").json_at("is_finished") == "true"
    expect asia.picture() == "[] [T]" and pacific.picture() == "[] [] [T]"
    expect asia.home_of(task) == asia.id
  })
}

test "a plain member of a task's home can make their own board its home" {
  with_server(() => {
    Company { ann, bo, europe, asia, mine, task, .. } = set_up()
    for board in [asia, mine] { board.share(task, board.to_do) }
    expect bo.delete("{europe.path}/cards/{task}").status() == 204
    expect mine.home_of(task) == mine.id and recall(ann, task, keep: []).status() == 403
  })
}
