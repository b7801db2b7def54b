#!/usr/bin/env python3
"""Makes room on a board that's full of finished work, in one request."""
from service import add_person, call, count, expect_no_stall, load, running

# Board 1 has columns 1 to 3. Its first task is in To do, and the other 9,999 are in Done.
FILL = """
insert into task (title, description, is_finished, home_board_id)
  select 'task', '', n > 1, 1 from generate_series(1, 10000) n;
insert into card (task_id, board_id, column_id, is_finished, position)
  select id, 1, 1 + 2 * is_finished::int, is_finished, id from task;
insert into assignee select id, 2 from task;
"""


def tasks_in(column):
    return [task["id"] for task in call(ann, "GET", f"/boards/1/columns/{column}/cards")[1]["items"]]


with running():
    (_, ann), (_, other) = add_person("ann"), add_person("other")
    _, board = call(ann, "POST", "/boards", {"name": "Europe"})
    load(FILL)
    status, refusal = call(ann, "POST", "/boards/1/tasks", {"title": "more"})
    assert (status, refusal["code"]) == (409, "quota")

    expect_no_stall(ann, "/boards/1/columns/3/cards", bystander=other)
    assert call(ann, "GET", "/boards/1") == (200, board)
    assert (tasks_in(1), tasks_in(3), count("task")) == ([1], [], 1)

    status, task = call(ann, "POST", "/boards/1/tasks", {"title": "more"})
    assert status == 201 and call(ann, "POST", f"/tasks/{task['id']}/finish")[0] == 200
    assert tasks_in(3) == [task["id"]]
