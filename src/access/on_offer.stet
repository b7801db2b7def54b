// What the two sides of an offer may do with it.
part of access

pub data OfOffer { offer: Id<Offers> }

data Terms is Row { id: Id<Offers>, task_id: Id<Tasks>, board_id: Id<Boards>, as_home: Bool }

// Someone's role on the offered board, and whether they see the task.
data Sides { role: BoardRole?, is_viewer: Bool }

// Someone who is on neither side gets 404, as if the offer didn't exist.
fn find_offer(edit tx: Tx, account: Id<Accounts>, id: Id<Offers>) -> (Terms, Sides) {
  offer = error.found(tx.find<Terms>(Offers.rows(), id))
  role = role_on(edit tx, account, offer.board_id)
  is_viewer = sees_all(edit tx, account, [offer.task_id])
  if role is none and not is_viewer { fail error.not_found() }
  (offer, Sides { role, is_viewer })
}

fn Terms.row(self) -> sql.Writable<Offers, sql.Everyone> { Offers.rows().where("id = {@id}") }

// A member of the board that the offer in the path was made to. The task's other viewers get 403.
pub check Recipient { pub member: Member, offer: Terms }

pub Recipient is verbs.Caller<Credential> {
  checks = ["member of the offered board"]

  fn admit(take by: SignedIn<Credential>, given: OfOffer, edit tx: Tx) -> Recipient {
    claim if succeeds {
      role_on(_, by.id.account_id, result.offer.board_id) returned some(_)
        and result.member.board_id == result.offer.board_id
        and result.member.account_id == by.id.account_id
    }

    take_turn(edit tx, by.id)
    account_id = by.id.account_id
    (offer, sides) = find_offer(edit tx, account_id, given.offer)
    role = sides.role else fail error.forbidden("Only the offered board's members may do that.")
    Recipient { member: Member { account_id, board_id: offer.board_id, role }, offer }
  }
}

pub fn Recipient.is_offered_home(self) -> Bool { @offer.as_home }

// A recipient's only way to the task. They have to give it a card on their board, if it has none.
pub fn Recipient.accept(self, edit tx: Tx) -> Viewer {
  claim if succeeds {
    last Terms.row(@offer) returned offered
      and offer_states.end(_, offered, OfferState.accepted) returned _
      and result.task_id == @offer.task_id
  }

  offer_states.end(edit tx, @offer.row(), :accepted)
  Viewer { account_id: @member.account_id, task_id: @offer.task_id }
}

pub fn Recipient.decline(self, edit tx: Tx) { offer_states.end(edit tx, @offer.row(), :declined) }

// Any viewer of the task that the offer in the path is of. The board's other members get 403.
pub check OfferedTaskViewer { offer: Terms }

pub OfferedTaskViewer is verbs.Caller<Credential> {
  checks = ["member of one of the task's boards"]

  fn admit(take by: SignedIn<Credential>, given: OfOffer, edit tx: Tx) -> OfferedTaskViewer {
    claim if succeeds {
      any sees_all(_, account, ids) returned true {
        account == by.id.account_id and ids == [result.offer.task_id]
      }
    }

    take_turn(edit tx, by.id)
    (offer, sides) = find_offer(edit tx, by.id.account_id, given.offer)
    if not sides.is_viewer { fail error.forbidden("Only the task's viewers may do that.") }
    OfferedTaskViewer { offer }
  }
}

pub fn OfferedTaskViewer.withdraw(self, edit tx: Tx) {
  offer_states.end(edit tx, @offer.row(), :withdrawn)
}

// ## What an offer's two sides have now
// These are conditions on offers that the caller already has. package.stet keeps them to
// lapsing.stet, which has no handler.

pub fn maker_sees_task() -> sql.Where<Offers> { sees<Offers>("offer.offered_by", "offer.task_id") }

pub fn maker_belongs_to_home() -> sql.Where<Offers> {
  """
    exists (
      select 1 from {Tasks.rows()} where task.id = offer.task_id and exists (
        select 1 from {Memberships.rows()}
        where membership.board_id = task.home_board_id and membership.account_id = offer.offered_by
        offset 0)
      offset 0)
    """
}

pub fn board_has_card() -> sql.Where<Offers> {
  """
    exists (
      select 1 from {Cards.rows()}
      where card.task_id = offer.task_id and card.board_id = offer.board_id offset 0)
    """
}

pub fn board_is_home() -> sql.Where<Offers> {
  "offer.board_id = (select task.home_board_id from {Tasks.rows()} where task.id = offer.task_id)"
}
