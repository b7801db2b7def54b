// Five boards, of which one person runs two and another is private. The tests of lost homes, of
// ended offers and of emptying a column start here.
import server/scenarios { TestClient }
import ./helpers { TestBoard, new_board, person }

pub data Company {
  ann: TestClient,
  bo: TestClient,
  cy: TestClient,
  di: TestClient,
  europe: TestBoard,
  asia: TestBoard,
  mine: TestBoard,
  africa: TestBoard,
  hr: TestBoard,
  task: Int,
}

// Ann runs Europe and Asia. Bo is a member of Europe, and runs Mine. Cy runs Africa and Di runs HR,
// which both take offers. `task` is T, which was made in Europe's To do.
pub fn set_up() -> Company {
  (ann, bo, cy, di) = (person("ann"), person("bo"), person("cy"), person("di"))
  (europe, asia, mine) = (new_board(ann, "Europe"), new_board(ann, "Asia"), new_board(bo, "Mine"))
  (africa, hr) = (new_board(cy, "Africa"), new_board(di, "HR"))
  europe.admit(bo)
  for board in [africa, hr] { board.take_offers() }
  Company { ann, bo, cy, di, europe, asia, mine, africa, hr, task: europe.add("T", europe.to_do) }
}
