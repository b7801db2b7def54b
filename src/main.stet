// A task service on Postgres, where one task can be on several boards. schema.sql has the tables,
// access.stet says who may reach which rows, and each feature's module adds its own routes.
//
// NOTES.md has the rules that must always hold, and README.md says which are proved or tested.

import cores
import keys
import settings
import system
import server/config
import server/db { Db, Tx }
import server/http
import server/owned
import server/tables
import ./access { Credential, Role }
import ./accounts
import ./answering
import ./assignees
import ./boards
import ./cards
import ./columns
import ./combining
import ./database
import ./members
import ./my_work
import ./offers
import ./removal
import ./task_routes

// No change reaches a board, or anything on one, until it has the lock that they all share.
claim before tables.Shared.rows() inside db.change, db.snapshot { access.take_turn returned _ }

// The same goes for staff who change an account, so a token can't end in the middle of a change.
claim before owned.Whole.for_staff(_, _) inside db.change { access.take_turn returned _ }

// A change that reaches many tasks would otherwise be slow.
claim before access.Member.see_in_batches(_, _, _) inside db.change {
  access.turn_off_jit returned _
}

fn add_routes(edit router: http.Router<Credential>) {
  accounts.add_routes(edit router)
  boards.add_routes(edit router)
  columns.add_routes(edit router)
  task_routes.add_routes(edit router)
  cards.add_routes(edit router)
  assignees.add_routes(edit router)
  my_work.add_routes(edit router)
  offers.add_routes(edit router)
  answering.add_routes(edit router)
  router.health("/healthz", () => true)

  // These can touch every task of a full board, on all of its other boards too. That can take
  // longer than the usual 30 s, and the board couldn't then be changed.
  router.with(http.Options { time_limit: 5m }, group => {
    members.add_routes(edit group)
    combining.add_routes(edit group)
    removal.add_routes(edit group)
  })
}

// HOSTS lists the names that the server answers to, and DATABASE_URL names the database.
fn main() {
  system.private_file_modes()  // so that this machine's other users can't read what it saves
  host = settings.host("HOST") else "127.0.0.1"
  port = settings.port("PORT") else 8080
  admin_token = Keys.get("ADMIN_TOKEN") else fail config.invalid("ADMIN_TOKEN", "it isn't set")
  if not keys.has_min_size(admin_token, 16) {
    fail config.invalid("ADMIN_TOKEN", "it's under 16 bytes, so it could be guessed")
  }

  http_config = http.Config { max_body: 65_536, staff_role: Int(Role.staff) }

  // Check the settings first, since a migration can't be undone.
  http_config.validate(host)

  // This level is enough because changes run one at a time (see access.take_turn).
  var opened = db.open_from_settings(db.all_read_committed())
  opened.migrate<database.Migrations>()

  // Up to four cores serve requests. They share what's created above, and the database's
  // connections. Each has its own copy of anything that's created inside this call
  // (`stet doc SERVICE.cores`).
  cores.each(config.core_count(port), _ => {
    with Db = opened {
      http.serve(
        host,
        port,
        http_config,
        request => access.sign_in(request, admin_token),
        http.json_errors,
        add_routes,
      )
    }
  })
}
