// One list of the caller's work, across all of their boards.
import sql { Row }
import server/db { Page, Tx }
import server/http
import server/row_ids { Id }
import server/verbs { Verbs }
import ./access { Colleague, Credential, Tasks }
import ./sizes { Paging }
import ./task_view { TaskView }

pub fn add_routes(edit router: http.Router<Credential>) {
  router.query("GET /me/tasks", list_my_tasks)
}

data Filter is http.Query { is_finished: Bool? = none }
data Entry is Row { id: Id<Tasks> }

fn list_my_tasks(caller: Colleague, edit tx: Tx, filter: Filter, paging: Paging) -> Page<TaskView> {
  var mine = access.tasks_assigned_to(caller)
  if filter.is_finished is some(wanted) { mine = mine.where("is_finished = {wanted}") }
  entries = tx.page<Entry>(mine, "id", paging.page())
  seen = access.see(edit tx, caller, entries.items.map(entry => entry.id))
  Page { items: task_view.all(edit tx, seen), next: entries.next }
}
