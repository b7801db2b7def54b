// Combining two of a board's columns into one.
import error
import json { Json }
import sql
import server/db { Tx }
import server/http
import server/row_ids { Id }
import server/verbs { Verbs }
import ./access { Admin, Columns, Credential }
import ./cards
import ./columns { Column }
import ./finishing
import ./ordering

pub fn add_routes(edit router: http.Router<Credential>) {
  router.change("POST /boards/:board/columns/:column/combine", combine_columns)
}

data Combining is Json { into: Id<Columns> }

// Moves the column's cards to the end of another, and removes it.
fn combine_columns(admin: Admin, edit tx: Tx, column: Id<Columns>, combining: Combining) {
  // A column is only removed once the other has been saved with the cards of both, in their order.
  claim before db.Tx.delete<Columns, sql.Everyone, Column>(_, _, removed) {
    last cards.arrange(_, _, kept, saved, _) returned _
      and last cards.in_order(_, _, removed) returned second
      and any cards.in_order(_, _, listed) returned first {
        listed == kept and saved == ordering.combine(first, second)
      }
  }

  member = admin.member
  error.check(combining.into != column, "A column can't be combined with itself.")
  target = columns.find(edit tx, member, combining.into)
  source = columns.find_removable(edit tx, member, column)
  own = cards.in_order(edit tx, member, target)
  incoming = cards.in_order(edit tx, member, source)

  if target.is_finished {
    access.turn_off_jit(edit tx)
    finishing.set_finished(edit tx, member.see_in_batches(edit tx, incoming), true)
  }

  cards.arrange(edit tx, member, target, ordering.combine(own, incoming), moved: none)
  tx.delete(admin.columns(), source)
}
