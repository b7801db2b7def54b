import server/scenarios { anonymous }
import ./helpers { new_board, person, staff, texts, with_server, with_upgrade }

with scenarios

test "whoever makes a board is its admin, and may rename it" {
  with_server(() => {
    ann = person("ann")
    board = new_board(ann, "Europe")
    expect ann.get(board.path).text_at("my_role") == "admin"
    expect ann.patch(board.path, `{"name":""}`).status() == 400
    expect ann.patch(board.path, `{"name":"Ευρώπη"}`).status() == 200
    expect texts(ann.get("/boards"), "items", "name") == ["Ευρώπη"]
  })
}

test "a board is hidden from everyone but its members, even from staff" {
  with_server(() => {
    board = new_board(person("ann"), "Europe")
    for outsider in [person("bo"), staff()] {
      expect outsider.get("/boards").int_at("items.size") == 0
      expect outsider.get(board.path).status() == 404
      expect outsider.patch(board.path, `{"name":"Mine"}`).status() == 404
    }
  })
}

test "only a board's admins say whether it takes offers, and an edit changes nothing else" {
  with_server(() => {
    (ann, bo) = (person("ann"), person("bo"))
    board = new_board(ann, "Europe")
    board.admit(bo)
    expect bo.patch(board.path, `{"takes_offers":true}`).status() == 403
    expect bo.get(board.path).json_at("takes_offers") == "false"

    expect ann.patch(board.path, `{"takes_offers":true}`).text_at("name") == "Europe"
    renamed = ann.patch(board.path, `{"name":"EU"}`)
    expect renamed.json_at("takes_offers") == "true"
    expect bo.get("/boards").json_at("items.0.takes_offers") == "true"

    for body in [`{"name":null}`, `{"takes_offers":null}`, `{"takes_offers":1}`, `{"id":2}`] {
      expect ann.patch(board.path, body).status() == 400
    }

    expect ann.patch(board.path, `{}`).body == renamed.body
  })
}

test "the directory shows anyone signed in just the ids and names of the boards that take offers" {
  with_server(() => {
    (ann, bo) = (person("ann"), person("bo"))
    boards = ["Europe", "Asia", "Pacific", "Oceania"].map(name => new_board(ann, name))
    for board in reverse boards[1..] { board.take_offers() }
    boards[3].take_offers(false)

    first = bo.get("/directory?limit=1")
    expect first.json_at("items") == `[{"id":2,"name":"Asia"}]`
    expect texts(bo.get("/directory?after={first.text_at("next")}"), "items", "name") == ["Pacific"]
    expect bo.get(boards[1].path).status() == 404
    expect anonymous().get("/directory").status() == 401
  })
}

const made_earlier: Sql = """
  do $$ begin
    insert into board (name, created_by) values ('Europe', 1);
    insert into membership values (1, 1, 'admin');
    insert into board_column (board_id, name, is_finished, position)
      values (1, 'To do', false, 1), (1, 'Done', true, 2);
  end $$
  """

test "a board from before the upgrade takes no offers" {
  with_upgrade(added: "takes_offers", made_earlier, () => {
    expect staff().get("/boards/1").json_at("takes_offers") == "false"
    expect staff().get("/directory").int_at("items.size") == 0
  })
}
