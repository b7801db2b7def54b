// Offering a task to a board that the caller needn't belong to.
import error
import json { Json }
import sql { Row }
import server/db { Page, Tx }
import server/http { Created }
import server/row
import server/row_ids { Id }
import server/verbs { Verbs }
import ./access { Accounts, Boards, Credential, Listing, Member, OfferState, Offers, Tasks, Viewer }
import ./sizes { Paging, Quota }
import ./task_view

pub fn add_routes(edit router: http.Router<Credential>) {
  router.change("POST /tasks/:task/offers", make_offer)
  router.query("GET /tasks/:task/offers", list_offers_of_task)
  router.query("GET /boards/:board/offers", list_offers_to_board)
}

// The title and the description are copies, so the offered board doesn't see later edits.
data Offer is Json, Row {
  id: Id<Offers>,
  task_id: Id<Tasks>,
  board_id: Id<Boards>,
  offered_by: Id<Accounts>,
  as_home: Bool,
  state: OfferState,
  title: Text,
  description: Text,
}

data NewOffer is Json { board_id: Id<Boards>, as_home: Bool = false }

fn make_offer(viewer: Viewer, edit tx: Tx, new: NewOffer) -> Created<Offer> {
  claim if succeeds and new.as_home { Viewer.belongs_to_home(viewer, _) returned true }

  if new.as_home and not viewer.belongs_to_home(edit tx) {
    fail error.forbidden("Only the members of a task's home board may offer it as a home.")
  }

  board = error.found(tx.find<Listing>(access.directory(), new.board_id))
  task = task_view.one(edit tx, viewer)
  has_it = if new.as_home { task.home_board_id == board.id } else { task.is_on(board.id) }
  if has_it {
    fail error.conflict("That board has what's offered.", code: "already_on_board")
  }

  waiting = tx.all<Id<Boards>>("select board_id from {viewer.task().waiting_offers()}")
  if waiting.has(board.id) {
    fail error.conflict("An offer of the task to that board is waiting.", code: "already_offered")
  }

  Quota.offers_per_task.check_room(waiting.size)
  Quota.offers_per_board.check_room(access.count_offers_waiting_at(edit tx, board))

  offers = viewer.task().offers()
  tx.execute("delete from {offers} where board_id = {board.id}")  // Any that's there has ended.
  Created(row.required(tx.execute_one<Offer>("""
    insert into {offers} (task_id, board_id, offered_by, as_home, title, description)
    values (
      {task.id}, {board.id}, {viewer.account_id}, {new.as_home}, {task.title}, {task.description})
    returning *
    """)))
}

fn list_offers_of_task(viewer: Viewer, edit tx: Tx, paging: Paging) -> Page<Offer> {
  tx.page<Offer>(viewer.task().offers(), "id", paging.page())
}

fn list_offers_to_board(member: Member, edit tx: Tx, paging: Paging) -> Page<Offer> {
  tx.page<Offer>(member.waiting_offers(), "id", paging.page())
}
