// Three of company.tests' boards, each run by a different person, as both the server and the model
// have them once they share some tasks. The races and faults start here.
import ./mirror { Mirror, ann, bo, cy, di }
import ./model { Answer, BoardAction, Request, TaskAction }

pub data Region { id: Int, to_do: Int, doing: Int, done: Int }

pub const europe = Region { id: 1, to_do: 1, doing: 2, done: 3 }  // Ann's
pub const mine = Region { id: 2, to_do: 4, doing: 5, done: 6 }    // Bo's
pub const africa = Region { id: 3, to_do: 7, doing: 8, done: 9 }  // Cy's

// The tasks, which were all made in Europe. The last is in its To do, and the rest in its Doing.
pub const local = 1
pub const on_two = 2    // It's on Mine too.
pub const on_three = 3  // It came to Mine, and then to Africa.
pub const waiting = 4

// The offers, which are all waiting.
pub const card_for_africa = 1  // Ann offered `on_two`.
pub const home_for_mine = 2    // Ann offered `on_three`.
pub const home_for_africa = 3  // Di offered `on_three`.

pub fn Region.ask(self, caller: Int, action: BoardAction) -> Request {
  Request { caller, action: :on_board(@id, action) }
}

pub fn on_task(task: Int, caller: Int, action: TaskAction) -> Request {
  Request { caller, action: :on_task(task, action) }
}

pub fn on_offer(offer: Int, caller: Int, answer: Answer) -> Request {
  Request { caller, action: :on_offer(offer, answer) }
}

// Di is a member of every board, and the others belong only to their own.
pub fn set_up() -> Mirror {
  var mirror = Mirror()
  for (region, admin) in [(europe, ann), (mine, bo), (africa, cy)] {
    mirror.step(Request { caller: admin, action: :add_board })
    mirror.step(region.ask(admin, :set_member(di, :member)))
    mirror.step(region.ask(admin, :take_offers(true)))
  }

  for column in [europe.doing, europe.doing, europe.doing, europe.to_do] {
    mirror.step(europe.ask(ann, :add_task(column)))
  }

  mirror.step(mine.ask(di, :share(on_three, mine.doing)))
  mirror.step(mine.ask(di, :share(on_two, mine.doing)))
  mirror.step(africa.ask(di, :share(on_three, africa.to_do)))
  for (task, assignee) in [(local, di), (on_two, ann), (on_two, di), (on_three, bo)] {
    mirror.step(on_task(task, di, :assign(assignee)))
  }

  mirror.step(on_task(on_two, ann, :offer(africa.id, as_home: false)))
  mirror.step(on_task(on_three, ann, :offer(mine.id, as_home: true)))
  mirror.step(on_task(on_three, di, :offer(africa.id, as_home: true)))
  mirror
}
