// Decides what becomes of tasks that lose their card on one board, or are recalled.
import sql { Row }
import server/row_ids { Id }
import ./access { Boards, Tasks }

// `boards` are all that the task is on, starting with the one that has had it longest.
pub data Whereabouts is Row { task: Id<Tasks>, home: Id<Boards>, boards: List<Id<Boards>> }

// Returns the task's home once it's off the board `leaving`, or none if it's then on no board.
fn Whereabouts.home_after(self, leaving: Id<Boards>) -> Id<Boards>? {
  claim (result is none) == every board in @boards { board == leaving }
  claim if result is some(home) { home != leaving and @boards.has(home) }
  claim if @home != leaving and @boards.has(@home) { result == @home }
  claim if result is some(home) and home != @home { is_oldest_left(self, home, leaving) }

  others = @boards.filter(board => board != leaving)
  if others.has(@home) { @home } else { others.first() }
}

pub data NewHome { task: Id<Tasks>, board: Id<Boards> }
pub data Plan { discarded: List<Id<Tasks>> = [], rehomed: List<NewHome> = [] }

pub fn plan(tasks: [Whereabouts], leaving: Id<Boards>) -> Plan {
  // A task is discarded if it's on no other board, and only then.
  claim every id in result.discarded {
    any entry in tasks { entry.task == id and not is_elsewhere(entry, leaving) }
  }

  claim every entry in tasks {
    is_elsewhere(entry, leaving) or result.discarded.has(entry.task)
  }

  // Any other task whose home was this board gets a new one.
  claim every entry in tasks {
    if entry.home == leaving and is_elsewhere(entry, leaving) {
      any new in result.rehomed { new.task == entry.task }
    }
  }

  // A new home is the board that has had the task longest, of those that it's still on. No task
  // moves from a home that it's on.
  claim every new in result.rehomed {
    any entry in tasks {
      entry.task == new.task
        and new.board != leaving
        and entry.boards.has(new.board)
        and is_oldest_left(entry, new.board, leaving)
        and (entry.home == leaving or not entry.boards.has(entry.home))
    }
  }

  var decided = Plan {}
  for entry in tasks {
    match entry.home_after(leaving) {
      none => decided.discarded.push(entry.task)
      some(board) => if board != entry.home {
        decided.rehomed.push(NewHome { task: entry.task, board })
      }
    }
  }

  decided
}

// Returns the boards that a recall takes the task off, or none if it isn't on all of `keep`.
pub fn Whereabouts.recalled_from(self, keep: [Id<Boards>]) -> List<Id<Boards>>? {
  claim (result is not none) == every board in keep { @boards.has(board) }

  // It leaves each of its boards but its home and the kept ones.
  claim if result is some(leaving) {
    every board in @boards {
      leaving.has(board) == (board != @home and not keep.has(board))
    }
  }

  // Whatever is asked, it doesn't lose its home, so it's never left on no board.
  claim if result is some(leaving) { not leaving.has(@home) }

  if not keep.all(board => @boards.has(board)) { return none }
  @boards.filter(board => board != @home and not keep.has(board))
}

spec fn is_elsewhere(task: Whereabouts, leaving: Id<Boards>) -> Bool {
  any board in task.boards { board != leaving }
}

spec fn is_oldest_left(task: Whereabouts, board: Id<Boards>, leaving: Id<Boards>) -> Bool {
  task.boards.find_where(other => other != leaving) is some(at) and task.boards[at] == board
}
