// Three boards that share tasks, each run by a different person. The races and faults start here.
import ./mirror { Mirror, ann, bo, cy, di }
import ./model { BoardAction, Request, TaskAction }

pub data Region { id: Int, to_do: Int, doing: Int, done: Int }

pub const europe = Region { id: 1, to_do: 1, doing: 2, done: 3 }  // Ann's
pub const asia = Region { id: 2, to_do: 4, doing: 5, done: 6 }    // Bo's
pub const africa = Region { id: 3, to_do: 7, doing: 8, done: 9 }  // Cy's

// The tasks, which were all made in Europe. The last is in its To do, and the rest in its Doing.
pub const local = 1
pub const on_two = 2    // It's in Asia too.
pub const on_three = 3  // It came to Asia, and then to Africa.
pub const waiting = 4

pub fn Region.ask(self, caller: Int, action: BoardAction) -> Request {
  Request { caller, action: :on_board(@id, action) }
}

pub fn on_task(task: Int, caller: Int, action: TaskAction) -> Request {
  Request { caller, action: :on_task(task, action) }
}

// Di is a member of every board, and the others belong only to their own.
pub fn set_up() -> Mirror {
  var mirror = Mirror()
  for (region, admin) in [(europe, ann), (asia, bo), (africa, cy)] {
    mirror.step(Request { caller: admin, action: :add_board })
    mirror.step(region.ask(admin, :set_member(di, :member)))
  }

  for column in [europe.doing, europe.doing, europe.doing, europe.to_do] {
    mirror.step(europe.ask(ann, :add_task(column)))
  }

  mirror.step(asia.ask(di, :share(on_three, asia.doing)))
  mirror.step(asia.ask(di, :share(on_two, asia.doing)))
  mirror.step(africa.ask(di, :share(on_three, africa.to_do)))
  for (task, assignee) in [(local, di), (on_two, ann), (on_two, di), (on_three, bo)] {
    mirror.step(on_task(task, di, :assign(assignee)))
  }

  mirror
}
