// Removing things from boards. A task that's on another board lives on there.
import server/db { Tx }
import server/http
import server/row_ids { Id }
import server/verbs { Verbs }
import ./access { Admin, Member, SeenTasks, Tasks }
import ./assignees
import ./homes { NewHome, Whereabouts }

pub fn add_routes(edit router: http.Router<Text>) {
  router.change("DELETE /boards/:board", delete_board)
}

fn delete_board(admin: Admin, edit tx: Tx) {
  ids = tx.all<Id<Tasks>>("select task_id from {admin.member.cards()}")
  take_off_board(edit tx, admin.member, ids)
  tx.must_change("delete from {admin.board()}")  // Its columns and memberships go with it.
}

// Removes these tasks' cards from the member's board. Those that are on no other are discarded. The
// rest get a new home if they need one, and lose any assignee who only saw them here.
fn take_off_board(edit tx: Tx, member: Member, take ids: List<Id<Tasks>>) {
  seen = member.see(edit tx, ids)
  plan = homes.plan(whereabouts(edit tx, seen), leaving: member.board_id)

  tx.execute("delete from {seen.cards()} where board_id = {member.board_id}")
  tx.execute("delete from {seen.tasks()} where id = any({plan.discarded})")
  rehome(edit tx, seen, plan.rehomed)
  assignees.drop_those_without_access(edit tx, seen)
}

// A card keeps its id as it moves, so the ids say which board has had a task longest.
fn whereabouts(edit tx: Tx, seen: SeenTasks) -> List<Whereabouts> {
  tx.all<Whereabouts>("""
    select task.id as task, task.home_board_id as home,
      array_agg(card.board_id order by card.id) as boards
    from {seen.tasks()} join {seen.cards()} on card.task_id = task.id
    group by task.id, task.home_board_id
    """)
}

fn rehome(edit tx: Tx, seen: SeenTasks, new_homes: [NewHome]) {
  (ids, boards) = (new_homes.map(new => new.task), new_homes.map(new => new.board))
  tx.execute("""
    update {seen.tasks()}
    set home_board_id = ({boards}::bigint[])[array_position({ids}::bigint[], id)]
    where id = any({ids})
    """)
}
