// The people and boards that scenes start from. One that needs more, or less, sets that up itself.
import server/scenarios { TestClient }
import ./helpers { TestBoard, new_board, offer, person, texts }

pub data Company {
  ann: TestClient,
  bo: TestClient,
  cy: TestClient,
  di: TestClient,
  europe: TestBoard,
  asia: TestBoard,
  mine: TestBoard,
  africa: TestBoard,
  hr: TestBoard,
  task: Int,
}

// Ann runs Europe and Asia. Bo is a member of Europe, and runs Mine. Cy runs Africa and Di runs HR,
// which both take offers. `task` is T, which was made in Europe's To do.
pub fn set_up() -> Company {
  (ann, bo, cy, di) = (person("ann"), person("bo"), person("cy"), person("di"))
  (europe, asia, mine) = (new_board(ann, "Europe"), new_board(ann, "Asia"), new_board(bo, "Mine"))
  (africa, hr) = (new_board(cy, "Africa"), new_board(di, "HR"))
  europe.admit(bo)
  for board in [africa, hr] { board.take_offers() }
  Company { ann, bo, cy, di, europe, asia, mine, africa, hr, task: europe.add("T", europe.to_do) }
}

pub fn Company.task_path(self) -> Text { "/tasks/{@task}" }

// Has the maker offer the task, and returns the offer's id.
pub fn Company.offer(self, maker: TestClient, board: TestBoard, as_home: Bool = false) -> Int {
  reply = offer(maker, @task, board.id, as_home)
  expect reply.status() == 201 and reply.text_at("state") == "waiting"
  reply.int_at("id")
}

// Returns the states of the task's offers, oldest first.
pub fn Company.offer_states(self, viewer: TestClient) -> List<Text> {
  texts(viewer.get("{@task_path()}/offers"), "items", "state")
}
