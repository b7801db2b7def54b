// Answering an offer, which ends it.
import server/db { Tx }
import server/http
import server/verbs { Verbs }
import ./access { Credential, Recipient, Sender }

pub fn add_routes(edit router: http.Router<Credential>) {
  router.change("POST /offers/:offer/decline", decline_offer)
  router.change("POST /offers/:offer/withdraw", withdraw_offer)
}

fn decline_offer(recipient: Recipient, edit tx: Tx) { recipient.decline(edit tx) }

fn withdraw_offer(sender: Sender, edit tx: Tx) { sender.withdraw(edit tx) }
