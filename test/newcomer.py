#!/usr/bin/env python3
"""Takes a newcomer off boards that were filled after Postgres last looked at the tables.

The argument says how many tasks each of the 90 older boards has.
"""
import sys

from service import add_person, count, expect_no_stall, freeze_statistics, load, running

OLD_TASKS = int(sys.argv[1]) if len(sys.argv) > 1 else 200

# Ann is account 2, and the 40 people are 4 to 43. Board b's columns are 1000 * b + 1 and so on, and
# its third is the finished one.
FILL_OLD = f"""
insert into account (name, role) select 'person', 'member' from generate_series(1, 40);
insert into board (name, created_by) select 'old', 4 + b % 40 from generate_series(1, 90) b;
insert into membership select id, 4 + (id + n) % 40, 'admin' from board, generate_series(0, 9) n;
insert into board_column (id, board_id, name, is_finished, position)
  select 1000 * id + n, id, 'column', n = 3, n from board, generate_series(1, 3) n;
insert into task (title, description, is_finished, home_board_id)
  select 'task', '', true, id from board, generate_series(1, {OLD_TASKS}) order by id;
insert into card (task_id, board_id, column_id, is_finished, position)
  select id, home_board_id, 1000 * home_board_id + 3, true, id from task;
insert into assignee select id, 4 + (home_board_id + id % 10) % 40 from task;
"""

# Cy is account 44, and the new boards are 91 to 98.
FILL_NEW = """
insert into board (name, created_by) select 'new', 2 from generate_series(1, 8);
insert into membership select b, 2, 'admin' from generate_series(91, 98) b;
insert into membership select b, 44, 'member' from generate_series(91, 98) b;
insert into board_column (id, board_id, name, is_finished, position)
  select 1000 * b + n, b, 'column', n = 3, n from generate_series(91, 98) b, generate_series(1, 3) n;
insert into task (title, description, is_finished, home_board_id)
  select 'task', '', false, b from generate_series(91, 98) b, generate_series(1, 10000) order by b;
insert into card (task_id, board_id, column_id, is_finished, position)
  select id, home_board_id, 1000 * home_board_id + 1, false, id from task where not is_finished;
insert into assignee select id, 44 from task where not is_finished;
"""

with running():
    (_, ann), (_, other) = add_person("ann"), add_person("other")
    load(FILL_OLD)
    freeze_statistics()
    _, cy = add_person("cy")
    load(FILL_NEW)

    expect_no_stall(ann, "/boards/91/members/44", bystander=other)
    expect_no_stall(cy, "/boards/98/members/44", bystander=other)
    assert count("assignee where account_id = 44") == 60_000
