#!/usr/bin/env python3
"""Deletes a board, and then a column, whose tasks' assignees each belong to 1,000 boards.

The argument says how many tasks there are.
"""
import sys

from service import add_person, count, expect_no_stall, freeze_statistics, load, running

TASKS = int(sys.argv[1]) if len(sys.argv) > 1 else 5000

# Ann is account 2, and the 19 leads are 4 to 22. The 20,000 others are each on one board. Board b's
# columns are 1000 * b + 1 and so on, and the tasks are on boards 996 to 1000.
FILL = f"""
insert into account (name, role) select 'person', 'member' from generate_series(4, 20022);
insert into board (name, created_by) select 'board', 2 from generate_series(1, 1000);
insert into membership select id, 2, 'admin' from board;
insert into membership select id, n, 'member' from board, generate_series(4, 22) n;
insert into membership select 1 + n % 1000, n, 'member' from generate_series(23, 20022) n;
insert into board_column (id, board_id, name, is_finished, position)
  select 1000 * id + n, id, 'column', n = 3, n from board, generate_series(1, 3) n;
insert into task (title, description, is_finished, home_board_id)
  select 'task', '', false, 996 from generate_series(1, {TASKS});
insert into card (task_id, board_id, column_id, is_finished, position)
  select id, b, 1000 * b + 1, false, id from task, generate_series(996, 1000) b order by b, id;
insert into assignee select id, n from task, generate_series(2, 22) n where n <> 3;
"""

with running():
    (_, ann), (_, other) = add_person("ann"), add_person("other")
    load(FILL)
    freeze_statistics()

    expect_no_stall(ann, "/boards/996", bystander=other)
    expect_no_stall(ann, "/boards/997/columns/997001", bystander=other)
    assert (count("task"), count("card"), count("assignee")) == (TASKS, 3 * TASKS, 20 * TASKS)
