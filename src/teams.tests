// Three teams who share no board. The tests of offers start here.
import server/scenarios { Reply, TestClient }
import ./helpers { TestBoard, new_board, offer, person, texts }

pub data Teams {
  ann: TestClient,
  bo: TestClient,
  cy: TestClient,
  di: TestClient,
  europe: TestBoard,
  asia: TestBoard,
  africa: TestBoard,
  task: Int,
  other: Int,
}

// Ann runs Europe, where Bo is a member. Cy runs Asia and Di runs Africa, which both take offers.
// `task` is Translate, which was made on Europe, and `other` is X, which is in Asia's To do.
pub fn set_up() -> Teams {
  (ann, bo, cy, di) = (person("ann"), person("bo"), person("cy"), person("di"))
  (europe, asia, africa) =
    (new_board(ann, "Europe"), new_board(cy, "Asia"), new_board(di, "Africa"))
  europe.admit(bo)
  asia.take_offers()
  africa.take_offers()
  (task, other) = (europe.add("Translate", europe.to_do), asia.add("X", asia.to_do))
  Teams { ann, bo, cy, di, europe, asia, africa, task, other }
}

pub fn Teams.path(self) -> Text { "/tasks/{@task}" }

// Has the maker offer the task, and returns the offer's id.
pub fn Teams.offer(self, maker: TestClient, board: TestBoard, as_home: Bool = false) -> Int {
  reply = offer(maker, @task, board.id, as_home)
  expect reply.status() == 201 and reply.text_at("state") == "waiting"
  reply.int_at("id")
}

// Returns the states of the task's offers, oldest first.
pub fn Teams.states(self, viewer: TestClient) -> List<Text> {
  texts(viewer.get("{@path()}/offers"), "items", "state")
}

// Returns the titles of the offers that wait at the board.
pub fn waiting_at(board: TestBoard) -> List<Text> {
  texts(board.admin.get("{board.path}/offers"), "items", "title")
}

pub fn expect_conflict(reply: Reply, code: Str) {
  expect reply.status() == 409 and reply.text_at("code") == code
}
