// How much a request may send, ask for and store.
import error
import server/owned

pub type Name = Text where 1 <= it.char_count() <= 100
pub type Title = Text where 1 <= it.char_count() <= 200
pub type Description = Text where it.char_count() <= 5_000

// Postgres may run a statement under a plan that it made for a short list of ids, and then search
// the list again for each row. So no statement gets more than this many, which is also a full page.
pub const batch_size = 200

// Reads a list's `after` and `limit` from the query string.
pub type Paging = owned.Wanted<batch_size>

// Quotas bound what one person can store, and how many rows one request can have to change.
pub table Quota      | most: Int {
  assignees_per_task | 20
  boards_per_creator | 1_000
  boards_per_task    | 20
  cards_per_board    | 10_000
  columns_per_board  | 100
  members_per_board  | 1_000
  offers_per_board   | 1_000  // These two count the offers that are waiting.
  offers_per_task    | 20
}

// Fails with 409 unless there's room for one more than `used`.
pub fn Quota.check_room(self, used: Int) {
  if used >= @most {
    fail error.conflict("The quota {self} is {@most}, and has been reached.", code: "quota")
  }
}
