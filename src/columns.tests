import server/scenarios
import ./helpers { field, new_board, person, with_server }

with scenarios

test "each board has its own columns, in its own order" {
  with_server(() => {
    ann = person("ann")
    (europe, asia) = (new_board(ann, "Europe"), new_board(ann, "Asia"))
    review = ann.post("{europe.path}/columns", `{"name":"Review"}`).int_at("id")
    expect europe.column_names() == ["To do", "Doing", "Done", "Review"]

    move_review = "{europe.column_path(review)}/move"
    expect ann.post(move_review, field("before", europe.done)).status() == 204
    expect ann.post("{europe.column_path(europe.to_do)}/move", `{}`).status() == 204
    expect ann.patch(europe.column_path(europe.done), `{"name":"Fertig"}`).status() == 200
    expect europe.column_names() == ["Doing", "Review", "Fertig", "To do"]

    expect ann.post(move_review, field("before", asia.done)).status() == 400
    expect ann.post("{europe.column_path(asia.to_do)}/move", `{}`).status() == 404
    expect ann.patch(europe.column_path(asia.done), `{"name":"Fertig"}`).status() == 404
    expect asia.column_names() == ["To do", "Doing", "Done"]
  })
}

test "only a board's admins change its columns" {
  with_server(() => {
    (board, bo) = (new_board(person("ann"), "Europe"), person("bo"))
    board.admit(bo)
    expect bo.post("{board.path}/columns", `{"name":"Review"}`).status() == 403
    expect bo.patch(board.column_path(board.done), `{"name":"Fertig"}`).status() == 403
    expect bo.post("{board.column_path(board.to_do)}/move", `{}`).status() == 403
  })
}
