import tasks
import server/scenarios
import ./helpers { id_of, new_board, person, texts, with_server }

with scenarios

test "admins choose a board's members, and any member may leave" {
  with_server(() => {
    (ann, bo, cy) = (person("ann"), person("bo"), person("cy"))
    board = new_board(ann, "Europe")
    for newcomer in [bo, cy] { board.admit(newcomer) }
    expect texts(bo.get("{board.path}/members"), "items", "role") == ["admin", "member", "member"]

    expect bo.put(board.member_path(bo), `{"role":"admin"}`).status() == 403
    expect bo.patch(board.path, `{"name":"Mine"}`).status() == 403
    expect bo.delete(board.member_path(cy)).status() == 403

    expect bo.delete(board.member_path(bo)).status() == 204
    expect ann.delete(board.member_path(cy)).status() == 204
    for leaver in [bo, cy] { expect leaver.get(board.path).status() == 404 }
    expect ann.delete(board.member_path(cy)).status() == 404
    expect ann.put("{board.path}/members/{id_of(cy) + 1}", `{"role":"member"}`).status() == 404
  })
}

test "a board's last admin can't leave or step down" {
  with_server(() => {
    (ann, bo) = (person("ann"), person("bo"))
    board = new_board(ann, "Europe")
    board.admit(bo)
    expect ann.delete(board.member_path(ann)).status() == 409
    expect ann.put(board.member_path(ann), `{"role":"member"}`).status() == 409

    board.admit(bo, "admin")
    expect ann.delete(board.member_path(ann)).status() == 204
  })
}

test "when both admins leave at once, one has to stay" {
  with_server(() => {
    admins = [person("ann"), person("bo")]
    board = new_board(admins[0], "Europe")
    board.admit(admins[1], "admin")
    paths = admins.map(admin => board.member_path(admin))
    statuses = tasks.map_index(2, i => admins[i].delete(paths[i]).status())
    expect statuses.sorted() == [204, 409]
  })
}
