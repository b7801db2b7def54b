// The tables, and the types of their ids. Each table's line is private to this module, so others
// only get its rows through a caller.
part of access

pub type Accounts {}

Accounts is tables.Unowned {
  name = "account"
  Public = Person
}

pub Accounts is row_ids.Table {
  Key = Int
  fn column() -> row_ids.Column { Accounts.whole().ids_in("id") }
}

// A board isn't one of the library's tenants, since those never share a row and boards share tasks.
pub type Boards {}

Boards is tables.Shared {
  name = "board"
  fixed = ["created_by"]
}

pub Boards is row_ids.Table {
  Key = Int
  fn column() -> row_ids.Column { Boards.whole().ids_in("id") }
}

pub type Memberships {}

Memberships is tables.Shared {
  name = "membership"
  fixed = ["board_id", "account_id"]
}

pub type Columns {}

Columns is tables.Shared {
  name = "board_column"
  fixed = ["board_id", "is_finished"]
}

pub Columns is row_ids.Table {
  Key = Int
  fn column() -> row_ids.Column { Columns.whole().ids_in("id") }
}

pub type Tasks {}
Tasks is tables.Shared { name = "task" }

pub Tasks is row_ids.Table {
  Key = Int
  fn column() -> row_ids.Column { Tasks.whole().ids_in("id") }
}

pub type Cards {}

Cards is tables.Shared {
  name = "card"
  fixed = ["board_id", "task_id"]
}

pub type Assignees {}

Assignees is tables.Shared {
  name = "assignee"
  fixed = ["task_id", "account_id"]
}

pub type Offers {}

Offers is tables.Shared {
  name = "offer"
  fixed = ["task_id", "board_id", "offered_by", "as_home", "title", "description"]
}

pub Offers is row_ids.Table {
  Key = Int
  fn column() -> row_ids.Column { Offers.whole().ids_in("id") }
}
