// The order of a column's cards, or of a board's columns, as a list of their ids and as the saved
// positions that they're sorted by.
import sql { Row }

// Returns the order with `id` just ahead of `before`, or last if that's none. `id` needn't be in
// the order yet. Returns none if `before` isn't one of the other ids.
pub fn place<T: Equal + Plain>(order: [T], id: T, before: T?) -> List<T>? {
  claim (result is none) == (before is some(next) and (next == id or not order.has(next)))

  // Nothing else is lost, repeated or moved.
  claim if result is some(placed) {
    placed.filter(other => other != id) == order.filter(other => other != id)
  }

  claim if result is some(placed) { placed.count(other => other == id) == 1 }
  claim if result is some(placed) {
    any at in 0..placed.size { placed[at] == id and placed.get(at + 1) == before }
  }

  others = order.filter(other => other != id)
  at = if before is some(next) { try others.find(next) } else { others.size }
  others[..at] + [id] + others[at..]
}

// Returns the order of a column that has taken in another's cards, which go after its own.
pub fn combine<T: Equal + Plain>(own: [T], incoming: [T]) -> List<T> {
  claim result.size == own.size + incoming.size and result.starts_with(own)

  // The cards from each column are all there, in the order that they had.
  claim if every id in incoming { not own.has(id) } {
    result.filter(id => own.has(id)) == own and result.filter(id => incoming.has(id)) == incoming
  }

  own + incoming
}

pub data Slot<T> { id: T, position: Int }
pub Slot<T: Row> is Row

// Returns the positions to write over `saved`, so that sorting by position gives `order`. Apart
// from `moved`, an id keeps its position unless the one ahead of it needs that.
pub fn renumber<T: Key + Plain>(order: [T], saved: [Slot<T>], moved: T?) -> List<Slot<T>> {
  claim every slot in result { order.has(slot.id) }

  // A list's next page starts after a position. So if another id's got lower, a reader who was
  // between two pages could miss it.
  claim if has_no_repeats(saved.map(slot => slot.id)) {
    every new in result {
      every was in saved {
        if was.id == new.id and was.id != moved { was.position < new.position }
      }
    }
  }

  // Afterward, no two ids are tied or the wrong way round, whatever was saved.
  claim if has_no_repeats(order) and has_no_repeats(saved.map(slot => slot.id)) {
    every first, id in order {
      every second, other in order {
        if first < second {
          position_after(id, saved, result) < position_after(other, saved, result)
        }
      }
    }
  }

  positions = Map.of(saved, slot => (slot.id, slot.position))
  wanted = rising(order.map(id => if id == moved { 0 } else { positions.get(id) else 0 }))
  var changed = List<Slot<T>>()
  for index, id in order {
    invariant every slot in changed {
      any at in 0..index { slot.id == order[at] and slot.position == wanted[at] }
    }

    invariant every at in 0..index {
      changed.has(Slot { id: order[at], position: wanted[at] })
        or saved.has(Slot { id: order[at], position: wanted[at] })
    }

    position = wanted[index]
    if positions.get(id) != position { changed.push(Slot { id, position }) }
  }

  prove if has_no_repeats(order) and has_no_repeats(saved.map(slot => slot.id)) {
    every at, id in order { position_after(id, saved, changed) == wanted[at] }
  }

  changed
}

// Returns the lowest positions that rise from 1, and that are each at least their floor.
fn rising(floors: [Int]) -> List<Int> {
  claim result.size == floors.size and every at, floor in floors { result[at] >= floor }
  claim every second in 0..result.size {
    every first in 0..second { result[first] < result[second] }
  }

  var positions = List<Int>()
  for floor in floors { positions.push(max(floor, (positions.last() else 0) + 1)) }
  positions
}

spec fn has_no_repeats<T: Exact + Equal>(ids: [T]) -> Bool {
  every second in 0..ids.size {
    every first in 0..second { ids[first] != ids[second] }
  }
}

spec fn position_after<T: Key + Plain>(id: T, saved: [Slot<T>], changed: [Slot<T>]) -> Int {
  if changed.find_where(slot => slot.id == id) is some(at) { return changed[at].position }
  if saved.find_where(slot => slot.id == id) is some(at) { return saved[at].position }
  0
}
