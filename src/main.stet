// A task service on Postgres, where one task can be on several boards. Any number of copies can
// share the database. database.stet has the tables, and access.stet says who may reach which rows.
//
// What must never happen, and what stops it:
// - A task is on a board twice. The unique key once_per_board refuses that.
// - A task is finished on only some boards. Foreign keys tie each card to its task and its column.
// - A task that's on another board is discarded, or is left with no home. homes.plan is proved not
//   to do that, and foreign keys tie a task to its cards and its home.
// - Emptying a column takes a card from another. It's proved to take off just the tasks that it
//   found there, as a deletion does, and main.tests compares every board with a model.
// - A lost home passes to someone else's board while the task is on one of the caller's. homes.plan
//   is proved not to do that either, and every way to lose a home goes through it.
// - A recall leaves a task on a board that wasn't kept, or takes it off its home. The boards that
//   it leaves are proved to be just the others, and recall.tests tries the statement.
// - Someone outside a task's home recalls it. That takes a HomeMember, whose check is proved.
// - Combining columns loses or reorders cards. The order and its positions are proved not to.
// - An assignee can't see their task. The triggers assignee_sees_task refuse that.
// - An assignee who still sees their task is dropped. The trigger assignee_with_access_stays
//   refuses that.
// - Someone's list misses or repeats a task. main.tests compares it with a model.
// - An outsider sees or changes a board or a task. A statement can only name a table through
//   access.stet, but a new function there could allow it. So access.tests tries each route.
// - A viewer learns about a task's other boards. SeenTasks gives out only ids and positions from
//   those, and any name that's in the directory. task_view.tests compares replies in two worlds.
// - A card shows another board's or column's name. One statement reads each name by the id that's
//   beside it, and main.tests compares them with a model.
// - An offer is accepted by an outsider, or twice. That takes a Recipient, whose check is proved,
//   and the rule offer_ends_once refuses to change one that has ended.
// - An offer outlasts a recall, or its maker's access. Each change that could cause that is proved
//   to call lapsing.stet, whose statements main.tests compares with a model.
// - An offer shows either side more of the other. It holds copies of the task's words, a Recipient
//   only reaches the task by accepting, and offers.tests compares the replies in two worlds.
// - An offer that has ended shows the task's words. A stored offer isn't JSON, and no OfferView has
//   them, which is proved.
// - A change is made under a token that has been replaced. Each is proved to confirm its token once
//   it has the lock, and accounts.tests tries that.
// - Anything but ADMIN_TOKEN signs in as account 1. The check admin_has_no_token refuses to store
//   a token for it.
// - One change holds up the rest for minutes. A statement takes one Batch of tasks at most, and
//   looks other rows up by their keys. The scripts in test/ time the heaviest requests, and count
//   the rows that they read.
// - A change is half made, or two overlap. Each is one transaction, and is proved to take the one
//   lock. faults.tests and races.tests try that.

import cores
import keys
import settings
import system
import server/config
import server/db { Db, Tx }
import server/http
import server/owned
import server/tables
import ./access { Credential, Role }
import ./accounts
import ./answering
import ./assignees
import ./boards
import ./cards
import ./columns
import ./combining
import ./database
import ./members
import ./my_work
import ./offers
import ./removal
import ./task_routes

// No change reaches a board, or anything on one, until it has the lock that they all share.
claim before tables.Shared.rows() inside db.change, db.snapshot { access.take_turn returned _ }

// The same goes for staff who change an account, so a token can't end in the middle of a change.
claim before owned.Whole.for_staff(_, _) inside db.change { access.take_turn returned _ }

// A change that reaches many tasks would otherwise be slow.
claim before access.Member.see_in_batches(_, _, _) inside db.change {
  access.turn_off_jit returned _
}

fn add_routes(edit router: http.Router<Credential>) {
  accounts.add_routes(edit router)
  boards.add_routes(edit router)
  columns.add_routes(edit router)
  task_routes.add_routes(edit router)
  cards.add_routes(edit router)
  assignees.add_routes(edit router)
  my_work.add_routes(edit router)
  offers.add_routes(edit router)
  answering.add_routes(edit router)
  router.health("/healthz", () => true)

  // These can touch every task of a full board, on all of its other boards too. That can take
  // longer than the usual 30 s, and the board couldn't then be changed.
  router.with(http.Options { time_limit: 5m }, group => {
    members.add_routes(edit group)
    combining.add_routes(edit group)
    removal.add_routes(edit group)
  })
}

// HOSTS lists the names that the server answers to, and DATABASE_URL names the database.
fn main() {
  system.private_file_modes()  // so that this machine's other users can't read what it saves
  host = settings.host("HOST") else "127.0.0.1"
  port = settings.port("PORT") else 8080
  admin_token = Keys.get("ADMIN_TOKEN") else fail config.invalid("ADMIN_TOKEN", "it isn't set")
  if not keys.has_min_size(admin_token, 16) {
    fail config.invalid("ADMIN_TOKEN", "it's under 16 bytes, so it could be guessed")
  }

  http_config = http.Config { max_body: 65_536, staff_role: Int(Role.staff) }

  // Check the settings first, since a migration can't be undone.
  http_config.validate(host)

  // This level is enough because changes run one at a time (see access.take_turn).
  var opened = db.open_from_settings(db.all_read_committed())
  opened.migrate<database.Migrations>()

  // Up to four cores serve requests. They share what's created above, and the database's
  // connections. Each has its own copy of anything that's created inside this call
  // (`stet doc SERVICE.cores`).
  cores.each(config.core_count(port), _ => {
    with Db = opened {
      http.serve(
        host,
        port,
        http_config,
        request => access.sign_in(request, admin_token),
        http.json_errors,
        add_routes,
      )
    }
  })
}
