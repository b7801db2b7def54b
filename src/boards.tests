import server/scenarios
import ./helpers { new_board, person, staff, texts, with_server }

with scenarios

test "whoever makes a board is its admin, and may rename it" {
  with_server(() => {
    ann = person("ann")
    board = new_board(ann, "Europe")
    expect ann.get(board.path).text_at("my_role") == "admin"
    expect ann.patch(board.path, `{"name":""}`).status() == 400
    expect ann.patch(board.path, `{"name":"Ευρώπη"}`).status() == 200
    expect texts(ann.get("/boards"), "items", "name") == ["Ευρώπη"]
  })
}

test "a board is hidden from everyone but its members, even from staff" {
  with_server(() => {
    board = new_board(person("ann"), "Europe")
    for outsider in [person("bo"), staff()] {
      expect outsider.get("/boards").int_at("items.size") == 0
      expect outsider.get(board.path).status() == 404
      expect outsider.patch(board.path, `{"name":"Mine"}`).status() == 404
    }
  })
}
