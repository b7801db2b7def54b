// A task as every reply shows it.
import json { Json }
import sql { Row }
import server/db { Tx }
import server/row_ids { Id }
import ./access { Accounts, Boards, Columns, SeenTasks, Tasks, Viewer }

pub data TaskView is Json {
  id: Id<Tasks>,
  title: Text,
  description: Text,
  is_finished: Bool,
  home_board_id: Id<Boards>,
  cards: List<Place> = [],  // Oldest first.
  assignee_ids: List<Id<Accounts>> = [],
}

TaskView is Row {
  skip cards
  skip assignee_ids
}

pub TaskView is row_ids.Searchable

// A name that the caller may not know is left out.
pub data Place is Json, Row {
  board_id: Id<Boards>,
  board_name: Text?,
  column_id: Id<Columns>,
  column_name: Text?,
}

pub fn TaskView.is_on(self, board: Id<Boards>) -> Bool {
  @cards.any(card => card.board_id == board)
}

data CardRow is Row { task_id: Id<Tasks>, place: Place }
data AssigneeRow is Row { task_id: Id<Tasks>, account_id: Id<Accounts> }

// Returns the tasks in the order of `seen.ids`.
pub fn all(edit tx: Tx, seen: SeenTasks) -> List<TaskView> {
  var views = Map.of(tx.all<TaskView>("select * from {seen.tasks()}"), view => (view.id, view))
  for card in tx.all<CardRow>("select * from {seen.named_cards()} card order by id") {
    views[card.task_id].cards.push(card.place)
  }

  for assignee in tx.all<AssigneeRow>("select * from {seen.assignees()} order by account_id") {
    views[assignee.task_id].assignee_ids.push(assignee.account_id)
  }

  seen.ids.map(id => views[id])
}

pub fn one(edit tx: Tx, viewer: Viewer) -> TaskView { all(edit tx, viewer.task())[0] }
