// The routes for who belongs to a board. The database refuses to leave a board with no admin.
import error
import json { Json }
import sql { Row }
import server/db { Page, Tx }
import server/http
import server/row
import server/row_ids { Id }
import server/verbs { Verbs }
import ./access { Accounts, Admin, BoardRole, Credential, Member, Person, SeenTasks, Stake, Tasks }
import ./assignees
import ./lapsing
import ./sizes { Paging, Quota }

pub fn add_routes(edit router: http.Router<Credential>) {
  router.query("GET /boards/:board/members", list_members)
  router.change("PUT /boards/:board/members/:account", set_member)
  router.change("DELETE /boards/:board/members/:account", remove_member)
}

data MemberView is Json, Row { id: Id<Accounts>, name: Text, role: BoardRole }

fn list_members(member: Member, edit tx: Tx, paging: Paging) -> Page<MemberView> {
  rows: sql.Rows<MemberView> = """
    select account.id, account.name, membership.role
    from {member.memberships()} join {access.people()} on account.id = membership.account_id
    """
  tx.page<MemberView>(rows, "id", paging.page())
}

data Grant is Json { role: BoardRole }

// Adds someone to the board, or changes their role.
fn set_member(admin: Admin, edit tx: Tx, account: Id<Accounts>, grant: Grant) -> MemberView {
  person = error.found(tx.find<Person>(access.people(), account))
  memberships = admin.memberships()
  others = tx.one<Int>("select count(*) from {memberships} where account_id <> {account}")
  Quota.members_per_board.check_room(row.required(others))

  tx.execute("""
    insert into {memberships} (board_id, account_id, role)
    values ({admin.member.board_id}, {account}, {grant.role})
    on conflict (board_id, account_id) do update set role = excluded.role
    """)
  MemberView { id: account, name: person.name, role: grant.role }
}

fn remove_member(member: Member, edit tx: Tx, account: Id<Accounts>) {
  // The offers that were found are looked at once the member has gone.
  claim before lapsing.lapse_stale_offers(_, _) { db.Tx.must_change(_, _) returned _ }
  claim if succeeds {
    last tasks_with_stake(_, member, account, Stake.waiting_offer) returned batches
      and every seen in batches { lapsing.lapse_stale_offers(_, seen) returned _ }
  }

  access.turn_off_jit(edit tx)

  // These come first, since a member who is leaving won't see these tasks afterward.
  assigned = tasks_with_stake(edit tx, member, account, :assignment)
  offered = tasks_with_stake(edit tx, member, account, :waiting_offer)

  tx.must_change(member.end_membership(account))
  for seen in assigned { assignees.drop_those_without_access(edit tx, seen) }
  for seen in offered { lapsing.lapse_stale_offers(edit tx, seen) }
}

fn tasks_with_stake(
  edit tx: Tx,
  member: Member,
  account: Id<Accounts>,
  stake: Stake,
) -> List<SeenTasks> {
  ids = tx.all<Id<Tasks>>("select task_id from {member.cards_with_stake(account, stake)}")
  member.see_in_batches(edit tx, ids)
}
