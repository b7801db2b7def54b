// The routes for a task itself, which is the same on all of its boards.
import json { Json }
import sql { Row }
import server/db { Tx }
import server/http { Created }
import server/row
import server/row_ids { Id }
import server/verbs { Verbs }
import ./access { Columns, Credential, Member, Viewer }
import ./cards
import ./columns
import ./finishing
import ./sizes { Description, Title }
import ./task_view { TaskView }

pub fn add_routes(edit router: http.Router<Credential>) {
  router.change("POST /boards/:board/tasks", add_task)
  router.query("GET /tasks/:task", show_task)
  router.change("PATCH /tasks/:task", edit_task)
  router.change("POST /tasks/:task/finish", finish_task)
  router.change("POST /tasks/:task/reopen", reopen_task)
}

data NewTask is Json { title: Title, description: Description = "", column_id: Id<Columns>? = none }

fn add_task(member: Member, edit tx: Tx, new: NewTask) -> Created<TaskView> {
  column = columns.chosen_or_first(edit tx, member, new.column_id, is_finished: false)
  viewer = member.create_task(edit tx, new.title, new.description, column.is_finished)
  cards.append(edit tx, member, viewer, column)
  Created(task_view.one(edit tx, viewer))
}

fn show_task(viewer: Viewer, edit tx: Tx) -> TaskView { task_view.one(edit tx, viewer) }

data Wording is Json, Row { title: Title, description: Description }

fn edit_task(viewer: Viewer, edit tx: Tx, patch: http.Patch<Wording>) -> TaskView {
  task = viewer.task().tasks()
  new = patch.applied_to(row.required(tx.one<Wording>("select title, description from {task}")))
  tx.must_change("update {task} set title = {new.title}, description = {new.description}")
  task_view.one(edit tx, viewer)
}

fn finish_task(viewer: Viewer, edit tx: Tx) -> TaskView {
  finishing.set_finished(edit tx, [viewer.task()], true)
  task_view.one(edit tx, viewer)
}

fn reopen_task(viewer: Viewer, edit tx: Tx) -> TaskView {
  finishing.set_finished(edit tx, [viewer.task()], false)
  task_view.one(edit tx, viewer)
}
