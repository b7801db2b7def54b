// The order of a column's cards, or of a board's columns, as a list of their ids.

// Returns the order with `id` just ahead of `before`, or last if that's none. `id` needn't be in
// the order yet. Returns none if `before` isn't one of the other ids.
pub fn place<T: Equal + Plain>(order: [T], id: T, before: T?) -> List<T>? {
  claim (result is none) == (before is some(next) and (next == id or not order.has(next)))

  // Nothing else is lost, repeated or moved.
  claim if result is some(placed) {
    placed.filter(other => other != id) == order.filter(other => other != id)
  }

  claim if result is some(placed) { placed.count(other => other == id) == 1 }
  claim if result is some(placed) {
    any at in 0..placed.size { placed[at] == id and placed.get(at + 1) == before }
  }

  others = order.filter(other => other != id)
  at = if before is some(next) { try others.find(next) } else { others.size }
  others[..at] + [id] + others[at..]
}

// Returns the order of a column that has taken in another's cards, which go after its own.
pub fn combine<T: Equal + Plain>(own: [T], incoming: [T]) -> List<T> {
  claim result.size == own.size + incoming.size and result.starts_with(own)

  // The cards from each column are all there, in the order that they had.
  claim if every id in incoming { not own.has(id) } {
    result.filter(id => own.has(id)) == own and result.filter(id => incoming.has(id)) == incoming
  }

  own + incoming
}
