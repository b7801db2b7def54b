// Answering an offer, which ends it.
import json { Json }
import server/db { Tx }
import server/http
import server/row_ids { Id }
import server/verbs { Verbs }
import ./access { Columns, Credential, Member, Recipient, OfferedTaskViewer, Viewer }
import ./cards
import ./lapsing
import ./task_view { TaskView }

pub fn add_routes(edit router: http.Router<Credential>) {
  router.change("POST /offers/:offer/accept", accept_offer)
  router.change("POST /offers/:offer/decline", decline_offer)
  router.change("POST /offers/:offer/withdraw", withdraw_offer)
}

data Acceptance is Json { column_id: Id<Columns>? = none }

// If the card is refused, the whole change is rolled back, so the offer still waits.
fn accept_offer(recipient: Recipient, edit tx: Tx, acceptance: Acceptance) -> TaskView {
  // Only the accepted task gets a card or a home, and only on the offered board.
  claim before cards.share(_, board, task, _) {
    board == recipient.member and Recipient.accept(recipient, _) returned task
  }

  claim before move_home(_, board, task) {
    board == recipient.member and Recipient.accept(recipient, _) returned task
  }

  // The home moves if that's what was offered, and only then.
  claim if succeeds and recipient.is_offered_home() { move_home returned _ }
  claim if not recipient.is_offered_home() { move_home never called }

  member = recipient.member
  viewer = recipient.accept(edit tx)

  // The board can only have a card already if it was offered the home.
  if not task_view.one(edit tx, viewer).is_on(member.board_id) {
    cards.share(edit tx, member, viewer, acceptance.column_id)
  }

  if recipient.is_offered_home() { move_home(edit tx, member, viewer) }
  task_view.one(edit tx, viewer)
}

// Makes the member's board the home of the viewer's task.
fn move_home(edit tx: Tx, member: Member, viewer: Viewer) {
  claim before lapsing.lapse_stale_offers(_, _) { db.Tx.must_change(_, _) returned _ }
  claim if succeeds { lapsing.lapse_stale_offers(_, viewer.task()) returned _ }

  tx.must_change("update {viewer.task().tasks()} set home_board_id = {member.board_id}")
  lapsing.lapse_stale_offers(edit tx, viewer.task())
}

fn decline_offer(recipient: Recipient, edit tx: Tx) { recipient.decline(edit tx) }

fn withdraw_offer(viewer: OfferedTaskViewer, edit tx: Tx) { viewer.withdraw(edit tx) }
