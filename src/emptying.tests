// An admin takes every card out of a column.
import server/scenarios
import ./company { Company, set_up }
import ./helpers { assign, assignee_ids, id_of, offer, texts, waiting_at, with_server }

with scenarios

test "emptying the finished column does to its tasks what deleting a column does" {
  with_server(() => {
    Company { ann, bo, europe, asia, hr, task, .. } = set_up()
    asia.share(task, asia.to_do)
    assign(task, [ann, bo])
    local = europe.add("U", europe.to_do)
    for (maker, id) in [(bo, task), (ann, local)] {
      expect offer(maker, id, hr.id).status() == 201
      expect ann.post("/tasks/{id}/finish", "").status() == 200
    }

    expect ann.delete(europe.cards_path(europe.done)).status() == 204
    expect ann.get("/tasks/{local}").status() == 404 and waiting_at(hr).is_empty()
    expect europe.picture() == "[] [] []" and asia.picture() == "[] [] [T]"
    expect ann.get("/tasks/{task}").json_at("is_finished") == "true"
    expect asia.home_of(task) == asia.id and assignee_ids(ann, task) == [id_of(ann)]
    expect texts(ann.get("/tasks/{task}/offers"), "items", "state") == ["lapsed"]
  })
}

test "an emptied column stays as it was, and so do the others' cards" {
  with_server(() => {
    Company { ann, europe, asia, task, .. } = set_up()
    asia.share(task, asia.to_do)
    for title in ["b", "c"] { _ = europe.add(title, europe.done) }
    _ = europe.add("a", europe.to_do)
    expect ann.delete(europe.column_path(europe.doing)).status() == 204
    board = ann.get(europe.path).body

    // This is its last open column, which couldn't be deleted.
    expect ann.delete(europe.cards_path(europe.to_do)).status() == 204
    expect ann.get(europe.path).body == board
    expect europe.picture() == "[] [b c]" and asia.picture() == "[T] [] []"
  })
}

test "only a board's admins empty its columns" {
  with_server(() => {
    Company { ann, bo, cy, europe, asia, task, .. } = set_up()
    asia.share(task, asia.to_do)
    expect bo.delete(europe.cards_path(europe.to_do)).status() == 403
    expect cy.delete(europe.cards_path(europe.to_do)).status() == 404
    expect ann.delete(europe.cards_path(asia.to_do)).status() == 404
    expect ann.delete(europe.cards_path(europe.doing)).status() == 204
    expect europe.picture() == "[T] [] []" and asia.picture() == "[T] [] []"
  })
}

test "a retry doesn't empty a column of what has since been added" {
  with_server(() => {
    Company { ann, europe, .. } = set_up()
    retrying = ann.with_header("idempotency-key", "k")
    expect retrying.delete(europe.cards_path(europe.to_do)).status() == 204
    _ = europe.add("V", europe.to_do)
    expect retrying.delete(europe.cards_path(europe.to_do)).status() == 204
    expect europe.picture() == "[V] [] []"
  })
}

// That's more than two batches.
test "emptying a column of 450 tasks keeps the shared ones, in the other board's order" {
  set_time_limit(10m)
  with_server(() => {
    Company { ann, bo, europe, asia, .. } = set_up()
    ids = List.filled_by(450, index => europe.add("{index + 1}", europe.doing))
    for id in ids { assign(id, [ann, bo]) }
    kept = List.filled_by(150, index => 450 - 3 * index)
    for number in kept { asia.share(ids[number - 1], asia.to_do) }
    expect ann.delete(europe.cards_path(europe.doing)).status() == 204

    titles = kept.map(number => "{number}")
    expect asia.picture() == "[{titles.join(" ")}] [] []" and europe.picture() == "[T] [] []"
    for index, id in ids {
      if kept.has(index + 1) {
        expect asia.home_of(id) == asia.id and assignee_ids(ann, id) == [id_of(ann)]
      } else {
        expect ann.get("/tasks/{id}").status() == 404
      }
    }

    expect texts(ann.get("/me/tasks"), "items", "title") == titles.reversed()
    expect bo.get("/me/tasks").int_at("items.size") == 0
  })
}
