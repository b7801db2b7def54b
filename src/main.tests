// What has to hold throughout the random requests.
import server/scenarios
import ./helpers { with_server }
import ./mirror { Mirror, picture_of }
import ./random_requests { runs }

test "the server agrees with plain lists" with scenarios {
  set_time_limit(10m)
  requests = each(runs).turns().map(turn => turn.request)
  with_server(() => {
    var mirror = Mirror()
    for request in requests {
      mirror.step(request)
      expect (request, mirror.server_picture()) == (request, picture_of(mirror.model))
    }
  })
}

// ## Harms that the model might share with the server

// This goes by what happened after each offer was made, and not by its state.
test "no offer is accepted twice, after a recall, or once its maker has lost the task" {
  var spent = Set<Int>()
  for turn in each(runs).turns() {
    (request, model, is_made) = (turn.request, turn.after, turn.status < 300)
    if is_made and request.action is :on_offer(id, :accept(_)) {
      expect not spent.has(id)
      spent.add(id)
    }

    for offer in model.offers {
      home = model.tasks[offer.task_id].home
      is_recalled =
        is_made and request.action is :on_task(task, :recall(_)) and task == offer.task_id
      has_lost_it = not model.sees(offer.offered_by, offer.task_id)
        or (offer.as_home and not model.belongs(offer.offered_by, home))
      if is_recalled or has_lost_it { spent.add(offer.id) }
    }
  }
}

test "nobody gives a lost home away while the task is on a board of theirs" {
  for turn in each(runs).turns() {
    for task in turn.tasks_that_lost_home() {
      own = turn.callers_boards(task)
      expect own.is_empty() or own.has(task.home)
    }
  }
}
