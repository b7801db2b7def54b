// Who is working on a task. An assignee has to belong to at least one of its boards.
import error
import server/db { Tx }
import server/http
import server/row
import server/row_ids { Id }
import server/verbs { Verbs }
import ./access { Accounts, Credential, SeenTasks, Viewer }
import ./sizes { Quota }
import ./task_view { TaskView }

pub fn add_routes(edit router: http.Router<Credential>) {
  router.change("PUT /tasks/:task/assignees/:account", assign)
  router.change("DELETE /tasks/:task/assignees/:account", unassign)
}

fn assign(viewer: Viewer, edit tx: Tx, account: Id<Accounts>) -> TaskView {
  if not viewer.is_also_seen_by(edit tx, account) {
    fail error.conflict("That person isn't on any of the task's boards.", code: "no_access")
  }

  assignees = viewer.task().assignees()
  others = tx.one<Int>("select count(*) from {assignees} where account_id <> {account}")
  Quota.assignees_per_task.check_room(row.required(others))
  tx.execute("""
    insert into {assignees} (task_id, account_id) values ({viewer.task_id}, {account})
    on conflict (task_id, account_id) do nothing
    """)
  task_view.one(edit tx, viewer)
}

fn unassign(viewer: Viewer, edit tx: Tx, account: Id<Accounts>) {
  // Without the flag, the database refuses to drop someone who still sees the task.
  assignment = viewer.task().assignees().where("account_id = {account}")
  tx.must_change("update {assignment} set is_unassigned = true")
  tx.must_change("delete from {assignment}")
}

// Unassigns whoever no longer sees one of these tasks. Call it after removing a card or a member.
pub fn drop_those_without_access(edit tx: Tx, seen: SeenTasks) {
  tx.execute("delete from {seen.assignees_without_access()}")
}
