// Changes run one at a time. Each kind of caller is only admitted once it's their turn.
part of access

// The library locks a tenant, and the whole team is the only one.
type Team {}
Team is auth.TenantKind { name = "team" }

// Waits for any other change, in any copy of the server, and holds off the rest until the commit.
// So what a change reads after this is still true when it's saved, including that the caller's
// token is good. A query doesn't wait.
//
// There's one lock for all boards, since a change only learns which it will reach by reading its
// tasks. Serializable transactions don't suit shared tasks: in test/two_copies.py they deadlock,
// and run out of retries.
fn take_turn(edit tx: Tx, caller: Credential) {
  // It returns only once it has the lock, and that's the same one whoever is calling.
  claim if succeeds {
    any db.Tx.lock<Team>(_, tenant) returned _ { tenant.id == "everyone" }
  }

  // The token is confirmed after the wait, since it may have ended during it.
  claim if succeeds { Credential.confirm(caller, _) returned _ }
  claim before Credential.confirm(_, _) { db.Tx.lock<Team>(_, _) returned _ }

  tx.lock(owned.any_tenant<Team>("everyone"))
  caller.confirm(edit tx)
}
