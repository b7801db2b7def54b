import server/scenarios { TestClient }
import ./helpers { assign, new_board, person, texts, with_server }

with scenarios

fn work_of(client: TestClient, query: Str = "") -> List<Text> {
  texts(client.get("/me/tasks?{query}"), "items", "title")
}

test "my list has each of my tasks once, whichever boards it's on" {
  with_server(() => {
    (ann, bo) = (person("ann"), person("bo"))
    (europe, asia) = (new_board(ann, "Europe"), new_board(ann, "Asia"))
    for board in [europe, asia] { board.admit(bo) }
    on_both = europe.add("both", europe.to_do)
    asia.share(on_both, asia.doing)
    assign(on_both, [ann, bo])
    assign(europe.add("ann's", europe.to_do), [ann])
    assign(asia.add("finished", asia.done), [bo])
    assign(europe.add("open", europe.doing), [bo])

    expect work_of(ann) == ["both", "ann's"]
    expect work_of(bo) == ["both", "finished", "open"]
    expect work_of(bo, "is_finished=false") == ["both", "open"]
    expect work_of(bo, "is_finished=true") == ["finished"]
    expect work_of(bo, "after={bo.get("/me/tasks?limit=1").text_at("next")}")
      == ["finished", "open"]

    expect ann.delete(europe.member_path(bo)).status() == 204
    expect work_of(bo) == ["both", "finished"]
  })
}
