// An offer waits until it ends, which happens once. lapsing.stet says when that needs no answer.
import error
import json { Json }
import sql { Row }
import server/db { Tx }
import ./access { Offers }

pub type OfferState = waiting | accepted | declined | withdrawn | lapsed
pub OfferState is Json
pub OfferState is Row

// Records an answer, or fails with 409 if the offer isn't waiting. A caller's `admit` doesn't check
// that, since a retry has to be admitted to get its first reply.
pub fn end(edit tx: Tx, offer: sql.Writable<Offers, sql.Everyone>, state: OfferState) {
  changed = tx.execute_and_count("update {offer} set state = {state} where state = 'waiting'")
  if changed == 0 {
    fail error.conflict("That offer has ended.", code: "offer_ended")
  }
}
