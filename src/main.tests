// Takes random steps on the server and on model.tests, and compares the two after each.
import json { Json }
import random
import server/scenarios { Reply, TestClient }
import server/test_db
import ./helpers { TestBoard, id_of, new_board, person, texts, with_server }
import ./model { Column, Model }

with scenarios

// One admin runs every board, and the guests come and go.
type World {
  rng: random.Rng,
  admin: TestClient,
  guests: Map<Int, TestClient>,
  boards: Map<Int, TestBoard> = Map(),
  model: Model = Model {},
}

// Steps that build are likelier than those that remove, so that boards fill up.
table Step         | weight: Int {
  add_task         | 5
  share            | 8
  move             | 5
  finish_or_reopen | 3
  assign           | 6
  join             | 3
  leave            | 1
  add_column       | 2
  move_column      | 1
  combine          | 2
  remove_card      | 2
  remove_column    | 1
  replace_board    | 1
}

fn World.pick<T: Copy + Owned>(edit self, choices: [T]) -> T? { copy try @rng.choice(choices) }

fn World.add_board(edit self) {
  board = new_board(@admin, "Region")
  for id in [board.to_do, board.doing, board.done] {
    @model.columns.push(Column { id, board: board.id, is_finished: id == board.done })
  }

  @boards[board.id] = board
}

// Expects the reply to be a success if the step is allowed, and otherwise to have this status.
fn expect_outcome(reply: Reply, is_allowed: Bool, refusal: Int = 409) {
  if is_allowed {
    expect reply.status() is 200 | 201 | 204
  } else {
    expect reply.status() == refusal
  }
}

fn World.take_step(edit self, step: Step) {
  column = @pick(@model.columns) else panic("every board has columns")
  board = @boards[column.board]
  siblings = @model.columns.filter(other => other.board == board.id and other.id != column.id)
  is_removable = not column.is_finished and siblings.any(other => not other.is_finished)
  guest = @pick(@guests.keys()) else panic("there are two guests")
  task = @pick(@model.tasks.keys()) else return @model.add_card(board.add("t", column.id), column)
  is_on_board = @model.tasks[task].boards.has(board.id)

  match step {
    :add_task => @model.add_card(board.add("t", column.id), column)
    :share => {
      fits = not is_on_board and @model.tasks[task].is_finished == column.is_finished
      body = json.object().put("task_id", task).put("column_id", column.id).finish()
      expect_outcome(@admin.post("{board.path}/cards", body), fits)
      if fits { @model.add_card(task, column) }
    }
    :move => {
      before = @pick(column.cards.filter(card => card != task))
      expect_outcome(board.move(task, column.id, before), is_on_board, refusal: 404)
      if is_on_board { @model.move(task, column, before) }
    }
    :finish_or_reopen => {
      action = if column.is_finished { "finish" } else { "reopen" }
      expect @admin.post("/tasks/{task}/{action}", "").status() == 200
      @model.set_finished(task, column.is_finished)
    }
    :assign => {
      expect_outcome(@admin.put("/tasks/{task}/assignees/{guest}", ""), @model.sees(guest, task))
      if @model.sees(guest, task) { @model.tasks[task].assignees.add(guest) }
    }
    :join => {
      board.admit(@guests[guest])
      @model.memberships.add((board.id, guest))
    }
    :leave => {
      is_member = @model.memberships.has((board.id, guest))
      expect_outcome(@admin.delete("{board.path}/members/{guest}"), is_member, refusal: 404)
      @model.remove_member(board.id, guest)
    }
    :add_column => {
      id = @admin.post("{board.path}/columns", `{"name":"More"}`).int_at("id")
      @model.columns.push(Column { id, board: board.id, is_finished: false })
    }
    :move_column => {
      expect @admin.post("{board.column_path(column.id)}/move", `{}`).status() == 204
      @model.move_column_last(column)
    }
    :combine => {
      target = @pick(siblings) else panic("every board has two columns")
      expect_outcome(board.combine(column.id, into: target.id), is_removable)
      if is_removable { @model.combine(column, target) }
    }
    :remove_card => {
      may_go = is_on_board and @model.tasks[task].boards.size > 1
      refusal = if is_on_board { 409 } else { 404 }
      expect_outcome(@admin.delete("{board.path}/cards/{task}"), may_go, refusal)
      if may_go { @model.remove_card(task, board.id) }
    }
    :remove_column => {
      expect_outcome(@admin.delete(board.column_path(column.id)), is_removable)
      if is_removable { @model.remove_column(column) }
    }
    :replace_board => {
      expect @admin.delete(board.path).status() == 204
      for removed in siblings + [column] { @model.remove_column(removed) }
      @add_board()
    }
  }
}

data ListedCard is Json { board_id: Int }

data ListedTask is Json {
  id: Int,
  is_finished: Bool,
  home_board_id: Int,
  cards: List<ListedCard>,
  assignee_ids: List<Int>,
}

fn World.expect_tasks(self, reply: Reply, ids: [Int]) {
  listed = json.decode<List<ListedTask>>(reply.json_at("items"))
  expect listed.map(task => task.id) == ids
  for task in listed {
    expected = @model.tasks[task.id]
    expect task.is_finished == expected.is_finished
    expect task.cards.map(card => card.board_id) == expected.boards
    expect task.home_board_id == expected.boards[0]
    expect task.assignee_ids == expected.assignees.keys().sorted()
  }
}

fn World.expect_agreement(self) {
  for column in @model.columns {
    @expect_tasks(@admin.get("/boards/{column.board}/columns/{column.id}/cards"), column.cards)
  }

  ids = @model.tasks.keys()
  for guest, client in @guests {
    @expect_tasks(client.get("/me/tasks"), ids.filter(id => @model.tasks[id].assignees.has(guest)))
  }

  expect test_db.rows("select id from task").size == ids.size
}

test "the server agrees with plain lists" {
  set_time_limit(10m)
  seed = each(1..=6)
  steps = Step.all.flat_map(step => List.filled(step.weight, step))
  with_server(() => {
    guests = Map.of([person("bo"), person("cy")], guest => (id_of(guest), guest))
    var world = World { rng: random.new(seed), admin: person("ann"), guests }
    for _ in 0..3 { world.add_board() }
    for _ in 0..150 {
      world.take_step(world.pick(steps) else panic("there are steps"))
      world.expect_agreement()
    }
  })
}
