#!/usr/bin/env python3
"""Takes a newcomer off boards that were filled after Postgres last looked at the tables.

The argument says how many tasks each of the 90 older boards has.
"""
import sys

from rows import DONE, add_boards, add_tasks
from service import add_person, count, expect_no_stall, freeze_statistics, load, running

OLD_TASKS = int(sys.argv[1]) if len(sys.argv) > 1 else 200
FIRST_NEW_TASK = 90 * OLD_TASKS + 1

# Ann is account 2, and the 40 people are 4 to 43.
FILL_OLD = f"""
insert into account (name, role) select 'person', 'member' from generate_series(1, 40);
{add_boards(range(1, 91), admin="4 + b % 40")}
insert into membership select id, 4 + (id + n) % 40, 'admin' from board, generate_series(1, 9) n;
{add_tasks(range(1, FIRST_NEW_TASK), home=f"1 + (t - 1) / {OLD_TASKS}", column=DONE)}
insert into assignee select id, 4 + (home_board_id + id % 10) % 40 from task;
"""

# Cy is account 44, and the new boards are 91 to 98.
FILL_NEW = f"""
{add_boards(range(91, 99), admin=2)}
insert into membership select b, 44, 'member' from generate_series(91, 98) b;
{add_tasks(range(FIRST_NEW_TASK, FIRST_NEW_TASK + 80_000), home=f"91 + (t - {FIRST_NEW_TASK}) / 10000")}
insert into assignee select id, 44 from task where not is_finished;
"""

with running():
    (_, ann), (_, other) = add_person("ann"), add_person("other")
    load(FILL_OLD)
    freeze_statistics()
    _, cy = add_person("cy")
    load(FILL_NEW)

    expect_no_stall(ann, "/boards/91/members/44", bystander=other)
    expect_no_stall(cy, "/boards/98/members/44", bystander=other)
    assert count("assignee where account_id = 44") == 60_000
