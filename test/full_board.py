#!/usr/bin/env python3
"""Makes room on a board that's full of finished work, in one request."""
from rows import DONE, TO_DO, add_boards, add_tasks, column_path
from service import add_person, call, count, expect_no_stall, load, running

# Ann is account 2. Her board's first task is in To do, and the other 9,999 are in Done.
FILL = f"""
{add_boards(range(1, 2), admin=2)}
{add_tasks(range(1, 2), home=1)}
{add_tasks(range(2, 10_001), home=1, column=DONE)}
insert into assignee select id, 2 from task;
"""


def tasks_in(column):
    return [task["id"] for task in call(ann, "GET", f"{column_path(1, column)}/cards")[1]["items"]]


with running():
    (_, ann), (_, other) = add_person("ann"), add_person("other")
    load(FILL)
    _, board = call(ann, "GET", "/boards/1")
    status, refusal = call(ann, "POST", "/boards/1/tasks", {"title": "more"})
    assert (status, refusal["code"]) == (409, "quota")

    expect_no_stall(ann, f"{column_path(1, DONE)}/cards", bystander=other)
    assert call(ann, "GET", "/boards/1") == (200, board)
    assert (tasks_in(TO_DO), tasks_in(DONE), count("task")) == ([1], [], 1)

    status, task = call(ann, "POST", "/boards/1/tasks", {"title": "more"})
    assert status == 201 and call(ann, "POST", f"/tasks/{task['id']}/finish")[0] == 200
    assert tasks_in(DONE) == [task["id"]]
