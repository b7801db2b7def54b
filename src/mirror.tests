// Keeps the server and model.tests side by side, to send both the same requests and compare them.
import json { Json }
import server/scenarios { Reply, TestClient }
import server/test_db
import ./helpers { field, id_of, person }
import ./model { Answer, BoardAction, Model, Offer, Request, BoardRole, TaskAction }

// The accounts' ids, which follow the admin's.
pub const ann = 2
pub const bo = 3
pub const cy = 4
pub const di = 5
pub const people: List<Int> = [ann, bo, cy, di]

pub data Mirror { clients: Map<Int, TestClient>, model: Model = Model {} }

// Needs a server that's just started.
pub fn Mirror.new() -> Mirror {
  clients = Map.of(["ann", "bo", "cy", "di"].map(name => person(name)), each => (id_of(each), each))
  expect clients.keys() == people
  Mirror { clients }
}

// Sends the request to both, and expects the same reply.
pub fn Mirror.step(edit self, request: Request) {
  reply = send(@clients[request.caller], request)
  expect (request, reply.status()) == (request, @model.answer(request))
  if reply.contains("home_board_id") {
    shown = json.decode<TaskSeen>(reply.body)
    expect shown == task_seen(@model, request.caller, shown.id)
  }
}

// ## Requests over HTTP

pub fn send(client: TestClient, request: Request) -> Reply {
  match request.action {
    :add_board => client.post("/boards", `{"name":"Region"}`)
    :on_board(board, action) => send_to_board(client, "/boards/{board}", action)
    :on_task(task, action) => send_to_task(client, "/tasks/{task}", action)
    :on_offer(offer, answer) => send_to_offer(client, "/offers/{offer}", answer)
  }
}

fn send_to_board(client: TestClient, path: Str, action: BoardAction) -> Reply {
  match action {
    :show => client.get(path)
    :delete => client.delete(path)
    :rename(name) => client.patch(path, naming(name))
    :take_offers(is_on) => client.patch(path, json.object().put("takes_offers", is_on).finish())
    :set_member(account, role) =>
      client.put("{path}/members/{account}", json.object().put("role", role.name).finish())
    :remove_member(account) => client.delete("{path}/members/{account}")
    :add_column => client.post("{path}/columns", `{"name":"More"}`)
    :rename_column(column, name) => client.patch("{path}/columns/{column}", naming(name))
    :move_column(column, before) =>
      client.post("{path}/columns/{column}/move", ending(json.object(), "before", before))
    :combine(column, into) => client.post("{path}/columns/{column}/combine", field("into", into))
    :remove_column(column) => client.delete("{path}/columns/{column}")
    :empty_column(column) => client.delete("{path}/columns/{column}/cards")
    :add_task(column) =>
      client.post("{path}/tasks", ending(json.object().put("title", "t"), "column_id", column))
    :share(task, column) =>
      client.post("{path}/cards", ending(json.object().put("task_id", task), "column_id", column))
    :move_card(task, column, before) => {
      body = ending(json.object().put("column_id", column), "before", before)
      client.post("{path}/cards/{task}/move", body)
    }
    :remove_card(task) => client.delete("{path}/cards/{task}")
  }
}

fn send_to_task(client: TestClient, path: Str, action: TaskAction) -> Reply {
  match action {
    :show => client.get(path)
    :delete => client.delete(path)
    :recall(keep) => client.post("{path}/recall", json.object().put("keep", keep).finish())
    :finish => client.post("{path}/finish", "")
    :reopen => client.post("{path}/reopen", "")
    :assign(account) => client.put("{path}/assignees/{account}", "")
    :unassign(account) => client.delete("{path}/assignees/{account}")
    :offer(board, as_home) => {
      body = json.object().put("board_id", board).put("as_home", as_home).finish()
      client.post("{path}/offers", body)
    }
  }
}

fn send_to_offer(client: TestClient, path: Str, answer: Answer) -> Reply {
  match answer {
    :accept(column) => client.post("{path}/accept", ending(json.object(), "column_id", column))
    :decline => client.post("{path}/decline", "")
    :withdraw => client.post("{path}/withdraw", "")
  }
}

fn naming(name: Str) -> Text { json.object().put("name", name).finish() }

// Ends a body with a field that's left out if it's none.
fn ending(take body: json.Writer, name: Str, id: Int?) -> Text {
  if id is some(given) { body.put(name, given).finish() } else { body.finish() }
}

// ## All that there is to see

data CardSeen is Json { board_id: Int, board_name: Text?, column_id: Int, column_name: Text? }

data TaskSeen is Json {
  id: Int,
  is_finished: Bool,
  home_board_id: Int,
  cards: List<CardSeen>,
  assignee_ids: List<Int>,
}

data ColumnSeen is Json { id: Int, is_finished: Bool, tasks: List<TaskSeen> = [] }
data MemberSeen is Json { id: Int, role: BoardRole }

data BoardSeen {
  id: Int,
  members: List<MemberSeen>,
  columns: List<ColumnSeen>,
  offers: List<Offer>,
}

data PersonSeen { id: Int, boards: List<Int>, work: List<TaskSeen> }

// No route would show a task that was left on no board, so `stored_tasks` counts the table's rows.
pub type Picture {
  people: List<PersonSeen>,
  boards: List<BoardSeen>,
  directory: List<Int>,
  offers: List<Offer>,
  stored_tasks: Int,
}

pub Picture is Equal

pub fn Mirror.server_picture(self) -> Picture {
  var seen = List<PersonSeen>(), readers = Map<Int, TestClient>()
  for id, client in @clients {
    boards = items<Listed>(client.get("/boards")).map(board => board.id)
    for board in boards { readers[board] = client }
    seen.push(PersonSeen { id, boards, work: items<TaskSeen>(client.get("/me/tasks")) })
  }

  // Asking for every task's offers would be slow, so the table says which tasks have any.
  offered =
    test_db.rows("select id, home_board_id from task where id in (select task_id from offer)")
  offers = offered.flat_map(ids => {
    items<Offer>(readers[number(ids[1])].get("/tasks/{number(ids[0])}/offers"))
  })

  Picture {
    people: seen,
    boards: readers.keys().sorted().map(board => read_board(readers[board], board)),
    directory: items<Listed>(@clients[ann].get("/directory")).map(board => board.id),
    offers: offers.sorted_by(offer => offer.id),
    stored_tasks: test_db.rows("select id from task").size,
  }
}

fn number(value: Text?) -> Int { value?.to_int() else panic("that column holds ids") }

data Listed is Json { id: Int }

fn items<T: Json + Owned>(reply: Reply) -> List<T> { json.decode<List<T>>(reply.json_at("items")) }

fn read_board(member: TestClient, id: Int) -> BoardSeen {
  var columns = json.decode<List<ColumnSeen>>(member.get("/boards/{id}").json_at("columns"))
  for edit column in columns {
    column.tasks = items<TaskSeen>(member.get("/boards/{id}/columns/{column.id}/cards"))
  }

  BoardSeen {
    id,
    members: items<MemberSeen>(member.get("/boards/{id}/members")),
    columns,
    offers: items<Offer>(member.get("/boards/{id}/offers")),
  }
}

pub fn picture_of(model: Model) -> Picture {
  Picture {
    people: people.map(id => person_seen(model, id)),
    boards: model.boards().map(id => board_seen(model, id)),
    directory: model.directory.keys().sorted(),
    offers: model.offers.map(offer => offer.as_shown()),
    stored_tasks: model.tasks.size,
  }
}

fn person_seen(model: Model, id: Int) -> PersonSeen {
  work = model.tasks.keys().filter(task => model.is_assigned(id, task))
  PersonSeen {
    id,
    boards: model.boards().filter(board => model.belongs(id, board)),
    work: work.map(task => task_seen(model, id, task)),
  }
}

fn board_seen(model: Model, id: Int) -> BoardSeen {
  members = people.filter(account => model.belongs(account, id))
  reader = members[members.size - 1]  // The same one who reads it from the server.
  BoardSeen {
    id,
    members: members.map(account => MemberSeen { id: account, role: model.roles[(id, account)] }),
    columns: model.columns_of(id).map(column => ColumnSeen {
      id: column.id,
      is_finished: column.is_finished,
      tasks: column.cards.map(task => task_seen(model, reader, task)),
    }),
    offers: model.waiting_offers()
      .filter(offer => offer.board_id == id)
      .map(offer => offer.as_shown()),
  }
}

fn task_seen(model: Model, reader: Int, id: Int) -> TaskSeen {
  task = model.tasks[id]
  cards = task.boards.flat_map(board => {
    holders = model.columns_of(board).filter(column => column.cards.has(id))
    is_member = model.belongs(reader, board)
    is_listed = model.directory.has(board)
    holders.map(column => CardSeen {
      board_id: board,
      board_name: if is_member or is_listed { model.board_names[board] } else { none },
      column_id: column.id,
      column_name: if is_member { column.name } else { none },
    })
  })

  TaskSeen {
    id,
    is_finished: task.is_finished,
    home_board_id: task.home,
    cards,
    assignee_ids: task.assignees.keys().sorted(),
  }
}
