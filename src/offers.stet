// Offering a task to a board that the caller needn't belong to.
import error
import json { Json }
import sql { Row }
import server/db { Page, Tx }
import server/http { Created }
import server/row
import server/row_ids { Id }
import server/verbs { Verbs }
import ./access { Accounts, Boards, Credential, Listing, Member, Offers, Tasks, Viewer }
import ./offer_states { OfferState }
import ./sizes { Paging, Quota }
import ./task_view

pub fn add_routes(edit router: http.Router<Credential>) {
  router.change("POST /tasks/:task/offers", make_offer)
  router.query("GET /tasks/:task/offers", list_offers_of_task)
  router.query("GET /boards/:board/offers", list_offers_to_board)
}

// The title and the description are copies, so the offered board doesn't see later edits. They may
// have been erased from the task since, so this can't be a reply.
data Offer is Row {
  id: Id<Offers>,
  task_id: Id<Tasks>,
  board_id: Id<Boards>,
  offered_by: Id<Accounts>,
  as_home: Bool,
  state: OfferState,
  title: Text,
  description: Text,
}

// An offer as every reply shows it.
type OfferView {
  id: Id<Offers>,
  task_id: Id<Tasks>,
  board_id: Id<Boards>,
  offered_by: Id<Accounts>,
  as_home: Bool,
  state: OfferState,
  title: Text?,
  description: Text?,
}
  claim @state is :waiting or (@title is none and @description is none)

OfferView is Json
OfferView is row_ids.Searchable

fn Offer.view(self) -> OfferView {
  claim result.state == @state
  claim if @state is :waiting {
    result.title == @title and result.description == @description
  }

  is_waiting = @state is :waiting
  OfferView {
    id: @id,
    task_id: @task_id,
    board_id: @board_id,
    offered_by: @offered_by,
    as_home: @as_home,
    state: @state,
    title: if is_waiting { @title } else { none },
    description: if is_waiting { @description } else { none },
  }
}

data NewOffer is Json { board_id: Id<Boards>, as_home: Bool = false }

fn make_offer(viewer: Viewer, edit tx: Tx, new: NewOffer) -> Created<OfferView> {
  claim if succeeds and new.as_home { Viewer.belongs_to_home(viewer, _) returned true }

  if new.as_home {
    _ = viewer.as_home_member(
      edit tx,
      "Only the members of a task's home board may offer it as a home.",
    )
  }

  board = error.found(tx.find<Listing>(access.directory(), new.board_id))
  task = task_view.one(edit tx, viewer)
  has_it = if new.as_home { task.home_board_id == board.id } else { task.is_on(board.id) }
  if has_it {
    fail error.conflict("That board has what's offered.", code: "already_on_board")
  }

  waiting = tx.all<Id<Boards>>("select board_id from {viewer.task().waiting_offers()}")
  if waiting.has(board.id) {
    fail error.conflict("An offer of the task to that board is waiting.", code: "already_offered")
  }

  Quota.offers_per_task.check_room(waiting.size)
  Quota.offers_per_board.check_room(access.count_offers_waiting_at(edit tx, board))

  offers = viewer.task().offers()
  tx.execute("delete from {offers} where board_id = {board.id}")  // Any that's there has ended.
  made = tx.execute_one<Offer>("""
    insert into {offers} (task_id, board_id, offered_by, as_home, title, description)
    values (
      {task.id}, {board.id}, {viewer.account_id}, {new.as_home}, {task.title}, {task.description})
    returning *
    """)
  Created(row.required(made).view())
}

fn list_offers_of_task(viewer: Viewer, edit tx: Tx, paging: Paging) -> Page<OfferView> {
  list(edit tx, viewer.task().offers().read_only(), paging)
}

fn list_offers_to_board(member: Member, edit tx: Tx, paging: Paging) -> Page<OfferView> {
  list(edit tx, member.offers_waiting_at_board(), paging)
}

fn list(edit tx: Tx, offers: sql.Rows<Offers>, paging: Paging) -> Page<OfferView> {
  page = tx.page<Offer>(offers, "id", paging.page())
  Page { items: page.items.map(offer => offer.view()), next: page.next }
}
