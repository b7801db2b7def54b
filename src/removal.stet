// Removing things from boards. A task that's on another board lives on there.
import error
import json { Json }
import server/db { Tx }
import server/http
import server/row_ids { Id }
import server/verbs { Verbs }
import ./access { Admin, Boards, Columns, Credential, HomeMember, Member, SeenTasks, Tasks, Viewer }
import ./assignees
import ./cards
import ./columns
import ./homes { NewHome, Whereabouts }
import ./lapsing
import ./task_view { TaskView }

pub fn add_routes(edit router: http.Router<Credential>) {
  router.change("DELETE /boards/:board", delete_board)
  router.change("DELETE /boards/:board/columns/:column", delete_column)
  router.change("DELETE /boards/:board/columns/:column/cards", empty_column)
  router.change("DELETE /boards/:board/cards/:task", remove_card)
  router.change("DELETE /tasks/:task", delete_task)
  router.change("POST /tasks/:task/recall", recall_task)
}

fn delete_board(admin: Admin, edit tx: Tx) {
  claim if succeeds { take_off_board(_, admin.member, _) returned _ }

  ids = tx.all<Id<Tasks>>("select task_id from {admin.member.cards()}")
  take_off_board(edit tx, admin.member, ids)
  tx.must_change("delete from {admin.board()}")  // Its columns and memberships go with it.
}

fn delete_column(admin: Admin, edit tx: Tx, column: Id<Columns>) {
  claim if succeeds { take_off_board(_, admin.member, _) returned _ }

  removed = columns.find_removable(edit tx, admin.member, column)
  take_off_board(edit tx, admin.member, cards.in_order(edit tx, admin.member, removed))
  tx.delete(admin.columns(), removed)
}

fn empty_column(admin: Admin, edit tx: Tx, column: Id<Columns>) {
  // It takes off the tasks that were found in this column, and no others.
  claim before take_off_board(_, member, ids) {
    member == admin.member
      and last columns.find(_, member, column) returned found
      and last cards.in_order(_, member, found) returned ids
  }

  claim if succeeds { take_off_board returned _ }

  emptied = columns.find(edit tx, admin.member, column)
  take_off_board(edit tx, admin.member, cards.in_order(edit tx, admin.member, emptied))
}

// This never discards the task, or two teams that each left it to the other would lose it.
fn remove_card(member: Member, edit tx: Tx, task: Id<Tasks>) {
  view = task_view.one(edit tx, member.as_viewer(edit tx, task))
  if not view.is_on(member.board_id) { fail error.not_found() }
  if view.cards.size == 1 {
    fail error.conflict("The task is on no other board. Delete it instead.", code: "last_board")
  }

  take_off_board(edit tx, member, [task])
}

// This doesn't take a HomeMember, since its 403 has its own words, and comes after `key_reused`.
fn delete_task(viewer: Viewer, edit tx: Tx) {
  claim before db.Tx.must_change(_, _) { Viewer.belongs_to_home(viewer, _) returned true }
  claim if succeeds { Viewer.belongs_to_home(viewer, _) returned true }

  _ = viewer.as_home_member(edit tx, "Only the members of a task's home board may delete it.")
  tx.must_change("delete from {viewer.task().cards()}")
  tx.must_change("delete from {viewer.task().tasks()}")
}

data Recall is Json { keep: List<Id<Boards>> }

// Takes the task off every board but its home and those to keep, and lapses its offers.
fn recall_task(caller: HomeMember, edit tx: Tx, recall: Recall) -> TaskView {
  // It removes the cards that were worked out for this task and these boards, and no others.
  claim before remove_cards(_, tasks, boards) {
    tasks.ids == [caller.viewer.task_id]
      and last whereabouts(_, tasks) returned found
      and found[0].recalled_from(recall.keep) == some(boards)
  }

  // It only succeeds once they're gone, and assignees are looked at after that.
  claim before assignees.drop_those_without_access(_, tasks) {
    remove_cards(_, tasks, _) returned _
  }

  claim if succeeds { assignees.drop_those_without_access returned _ }

  // Its offers lapse, whatever is kept.
  claim if succeeds { lapsing.lapse_all_offers(_, caller.viewer.task()) returned _ }

  seen = caller.viewer.task()
  leaving = whereabouts(edit tx, seen)[0].recalled_from(recall.keep)
    else fail error.conflict("The task isn't on one of the boards to keep.", code: "not_on_board")

  remove_cards(edit tx, seen, leaving)
  assignees.drop_those_without_access(edit tx, seen)
  lapsing.lapse_all_offers(edit tx, seen)
  task_view.one(edit tx, caller.viewer)
}

fn remove_cards(edit tx: Tx, seen: SeenTasks, boards: [Id<Boards>]) {
  tx.execute("delete from {seen.cards()} where board_id = any({boards})")
}

// Removes these tasks' cards from the member's board. Those that are on no other are discarded. The
// rest get a new home if they need one, and lose any assignee or offer that relied on this board.
fn take_off_board(edit tx: Tx, member: Member, ids: [Id<Tasks>]) {
  claim if succeeds {
    last Member.see_in_batches(_, _, ids) returned batches
      and every seen in batches { take_batch_off_board(_, member, seen) returned _ }
  }

  access.turn_off_jit(edit tx)
  for seen in member.see_in_batches(edit tx, ids) { take_batch_off_board(edit tx, member, seen) }
}

fn take_batch_off_board(edit tx: Tx, member: Member, seen: SeenTasks) {
  // It carries out the plan for leaving this board, and no other.
  claim before discard(_, _, discarded) {
    last whereabouts returned found and discarded == homes.plan(found, member.board_id).discarded
  }

  claim if succeeds {
    last whereabouts returned found
      and discard returned _
      and rehome(_, _, homes.plan(found, member.board_id).rehomed) returned _
  }

  // Offers are looked at once the tasks have their new homes.
  claim before lapsing.lapse_stale_offers(_, _) { rehome returned _ }
  claim if succeeds { lapsing.lapse_stale_offers(_, seen) returned _ }

  plan = homes.plan(whereabouts(edit tx, seen), leaving: member.board_id)

  tx.execute("delete from {seen.cards()} where board_id = {member.board_id}")
  discard(edit tx, seen, plan.discarded)
  rehome(edit tx, seen, plan.rehomed)
  assignees.drop_those_without_access(edit tx, seen)
  lapsing.lapse_stale_offers(edit tx, seen)
}

// A card keeps its id as it moves, so the ids say which board has had a task longest.
fn whereabouts(edit tx: Tx, seen: SeenTasks) -> List<Whereabouts> {
  tx.all<Whereabouts>("""
    select task.id as task, task.home_board_id as home,
      array_agg(card.board_id order by card.id) as boards,
      array_remove(array_agg((
        select membership.board_id from {seen.callers_memberships()}
        where membership.board_id = card.board_id)), null) as own
    from {seen.tasks()} join {seen.cards()} on card.task_id = task.id
    group by task.id, task.home_board_id
    """)
}

fn discard(edit tx: Tx, seen: SeenTasks, ids: [Id<Tasks>]) {
  tx.execute("delete from {seen.tasks()} where id = any({ids})")
}

fn rehome(edit tx: Tx, seen: SeenTasks, new_homes: [NewHome]) {
  (ids, boards) = (new_homes.map(new => new.task), new_homes.map(new => new.board))
  tx.execute("""
    update {seen.tasks()}
    set home_board_id = ({boards}::bigint[])[array_position({ids}::bigint[], id)]
    where id = any({ids})
    """)
}
