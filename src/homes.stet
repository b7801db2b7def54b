// Decides what becomes of tasks that lose their card on one board, or are recalled.
import sql { Row }
import server/row_ids { Id }
import ./access { Boards, Tasks }

pub data Whereabouts is Row {
  task: Id<Tasks>,
  home: Id<Boards>,
  boards: List<Id<Boards>>,  // All that it's on, starting with the one that has had it longest.
  own: List<Id<Boards>>,     // Those of them that the caller belongs to.
}

// Returns the task's home once it's off the board `leaving`, or none if it's then on no board.
fn Whereabouts.home_after(self, leaving: Id<Boards>) -> Id<Boards>? {
  claim (result is none) == every board in @boards { board == leaving }
  claim if result is some(home) { home != leaving and @boards.has(home) }
  claim if @home != leaving and @boards.has(@home) { result == @home }
  claim if result is some(home) and home != @home { is_next_in_line(self, home, leaving) }

  others = @boards.filter(board => board != leaving)
  if others.has(@home) { return @home }
  @boards.first_where(board => board != leaving and @own.has(board)) else others.first()
}

pub data NewHome { task: Id<Tasks>, board: Id<Boards> }
pub data Plan { discarded: List<Id<Tasks>> = [], rehomed: List<NewHome> = [] }

pub fn plan(tasks: [Whereabouts], leaving: Id<Boards>) -> Plan {
  // A task is discarded if it's on no other board, and only then.
  claim every id in result.discarded {
    any entry in tasks { entry.task == id and not is_elsewhere(entry, leaving) }
  }

  claim every entry in tasks {
    is_elsewhere(entry, leaving) or result.discarded.has(entry.task)
  }

  // Any other task whose home was this board gets a new one.
  claim every entry in tasks {
    if entry.home == leaving and is_elsewhere(entry, leaving) {
      any new in result.rehomed { new.task == entry.task }
    }
  }

  // A new home is the next in line of the boards that the task is still on. No task moves from a
  // home that it's on.
  claim every new in result.rehomed {
    any entry in tasks {
      entry.task == new.task
        and new.board != leaving
        and entry.boards.has(new.board)
        and is_next_in_line(entry, new.board, leaving)
        and (entry.home == leaving or not entry.boards.has(entry.home))
    }
  }

  // The caller isn't left outside a task's new home while it's still on a board of theirs.
  claim every new in result.rehomed {
    any entry in tasks {
      entry.task == new.task and (entry.own.has(new.board) or not is_kept_by_caller(entry, leaving))
    }
  }

  var decided = Plan {}
  for entry in tasks {
    match entry.home_after(leaving) {
      none => decided.discarded.push(entry.task)
      some(board) => if board != entry.home {
        decided.rehomed.push(NewHome { task: entry.task, board })
      }
    }
  }

  decided
}

// Returns the boards that a recall takes the task off, or none if it isn't on all of `keep`.
pub fn Whereabouts.recalled_from(self, keep: [Id<Boards>]) -> List<Id<Boards>>? {
  claim (result is not none) == every board in keep { @boards.has(board) }

  // It leaves each of its boards but its home and the kept ones.
  claim if result is some(leaving) {
    every board in @boards {
      leaving.has(board) == (board != @home and not keep.has(board))
    }
  }

  // Whatever is asked, it doesn't lose its home, so it's never left on no board.
  claim if result is some(leaving) { not leaving.has(@home) }

  if not keep.all(board => @boards.has(board)) { return none }
  @boards.filter(board => board != @home and not keep.has(board))
}

spec fn is_elsewhere(task: Whereabouts, leaving: Id<Boards>) -> Bool {
  any board in task.boards { board != leaving }
}

spec fn is_kept_by_caller(task: Whereabouts, leaving: Id<Boards>) -> Bool {
  any board in task.boards { board != leaving and task.own.has(board) }
}

// Whether the board has had the task longest of the caller's that are left, or else of all that
// are.
spec fn is_next_in_line(task: Whereabouts, board: Id<Boards>, leaving: Id<Boards>) -> Bool {
  oldest = if is_kept_by_caller(task, leaving) {
    task.boards.find_where(other => other != leaving and task.own.has(other))
  } else {
    task.boards.find_where(other => other != leaving)
  }

  oldest is some(at) and task.boards[at] == board
}
