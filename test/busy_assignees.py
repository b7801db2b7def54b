#!/usr/bin/env python3
"""Deletes a board, and then a column, whose tasks' assignees each belong to 1,000 boards.

The argument says how many tasks there are.
"""
import sys

from rows import TO_DO, add_boards, add_tasks, column_path
from service import add_person, count, expect_no_stall, freeze_statistics, load, running

TASKS = int(sys.argv[1]) if len(sys.argv) > 1 else 5000

# Ann is account 2, and the 19 leads are 4 to 22. The 20,000 others are each on one board. The tasks
# are on boards 996 to 1000.
FILL = f"""
insert into account (name, role) select 'person', 'member' from generate_series(4, 20022);
{add_boards(range(1, 1001), admin=2)}
insert into membership select id, n, 'member' from board, generate_series(4, 22) n;
insert into membership select 1 + n % 1000, n, 'member' from generate_series(23, 20022) n;
{add_tasks(range(1, TASKS + 1), home=996, on_boards=5)}
insert into assignee select id, n from task, generate_series(2, 22) n where n <> 3;
"""

with running():
    (_, ann), (_, other) = add_person("ann"), add_person("other")
    load(FILL)
    freeze_statistics()

    expect_no_stall(ann, "/boards/996", bystander=other)
    expect_no_stall(ann, column_path(997, TO_DO), bystander=other)
    assert (count("task"), count("card"), count("assignee")) == (TASKS, 3 * TASKS, 20 * TASKS)
