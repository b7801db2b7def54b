// Ending the offers that can no longer be accepted. A lapsed offer never waits again.
import server/db { Tx }
import ./access { SeenTasks }

// Call this after adding or removing a card, moving a home or removing a member.
pub fn lapse_stale_offers(edit tx: Tx, seen: SeenTasks) {
  tx.execute("update {seen.stale_offers()} set state = 'lapsed'")
}

pub fn lapse_all_offers(edit tx: Tx, seen: SeenTasks) {
  tx.execute("update {seen.waiting_offers()} set state = 'lapsed'")
}
