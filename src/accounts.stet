// Staff add accounts and hand out their tokens, and everyone can look up their colleagues.
import error
import json { Json }
import sql { Row }
import server/auth
import server/db { Page, Tx }
import server/http { Created, SignedIn }
import server/row
import server/verbs { Verbs }
import ./access { Credential, Manager, Person, Role }
import ./sizes { Name, Paging }

pub fn add_routes(edit router: http.Router<Credential>) {
  router.read("GET /me", show_me)
  router.read("GET /accounts", list_people)
  router.change("POST /accounts", add_account)

  // A token is never stored, so a retry can't be sent the same one. It gets a new one.
  router.change("POST /accounts/:id/token", replace_token, key: :ignored)
}

fn show_me(caller: SignedIn<Credential>) -> Person {
  error.found(db.find<Person>(access.people(), caller.id.account_id))
}

fn list_people(_: SignedIn<Credential>, paging: Paging) -> Page<Person> {
  db.page<Person>(access.people(), "id", paging.page())
}

data NewAccount is Json { name: Name, role: Role }
data Added is Json, Row { id: Int }

fn add_account(manager: Manager, edit tx: Tx, new: NewAccount) -> Created<Added> {
  Created(row.required(tx.execute_one<Added>("""
    insert into {manager.accounts()} (name, role) values ({new.name}, {new.role})
    returning *
    """)))
}

// The account's last token stops working. `must_change` fails with 404 if no row matches.
fn replace_token(manager: Manager, edit tx: Tx, id: Int) -> http.Response {
  if id == access.admin_id.value {
    fail error.conflict("That account only answers to ADMIN_TOKEN.", code: "admin_account")
  }

  token = auth.new_token()
  tx.must_change("update {manager.accounts()} set token_hash = {token.hash} where id = {id}")
  http.json_with_token(201, "token", token)
}
