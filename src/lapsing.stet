// When a waiting offer lapses, which is for good. A recall lapses all of a task's offers, and any
// other change lapses those that it has made stale.
import sql
import server/db { Tx }
import ./access { Offers, SeenTasks }

// An offer is stale once its board has what's offered, or its maker no longer has that to give.
fn is_stale() -> sql.Where<Offers> {
  """
    case when offer.as_home
      then {access.board_is_home()} or not {access.maker_belongs_to_home()}
      else {access.board_has_card()} or not {access.maker_sees_task()}
    end
    """
}

// Call this after adding or removing a card, moving a home or removing a member.
pub fn lapse_stale_offers(edit tx: Tx, seen: SeenTasks) {
  tx.execute("update {seen.waiting_offers().where(is_stale())} set state = 'lapsed'")
}

pub fn lapse_all_offers(edit tx: Tx, seen: SeenTasks) {
  tx.execute("update {seen.waiting_offers()} set state = 'lapsed'")
}
