#!/usr/bin/env python3
"""Checks that a heavy change is about as quick under plans that Postgres has kept as under new ones.

Once a connection has run a statement a few times, Postgres may keep one plan for it, which takes
each list to have ten items. Whether it does varies from run to run, so this tells it to.
"""
import time

from service import add_person, call, database_url, running, sql

# Ann is account 2. Boards 1 to 4 share 10,000 tasks, and boards 5 to 8 share another 10,000. Board
# b's columns are 1000 * b + 1 and so on, and its third is the finished one.
FILL = """
insert into board (name, created_by) select 'board', 2 from generate_series(1, 8);
insert into membership select id, 2, 'admin' from board;
insert into board_column (id, board_id, name, is_finished, position)
  select 1000 * id + n, id, 'column', n = 3, n from board, generate_series(1, 3) n;
insert into task (title, description, is_finished, home_board_id)
  select 'task', '', false, home from unnest(array[1, 5]) home, generate_series(1, 10000);
insert into card (task_id, board_id, column_id, is_finished, position)
  select id, home_board_id + n, 1000 * (home_board_id + n) + 1, false, id
  from task, generate_series(0, 3) n;
"""


def finish_and_delete(board):
    """Finishes all of the board's tasks, deletes it, and returns how long that took."""
    to_do, done = 1000 * board + 1, 1000 * board + 3
    started = time.monotonic()
    assert call(token, "POST", f"/boards/{board}/columns/{to_do}/combine", {"into": done})[0] == 204
    assert call(token, "DELETE", f"/boards/{board}")[0] == 204
    return time.monotonic() - started


with running():
    _, token = add_person("ann")
    sql(FILL)
    sql("analyze")
    with_new_plans = finish_and_delete(1)

with running(DATABASE_URL=database_url(options="-c plan_cache_mode=force_generic_plan")):
    with_kept_plans = finish_and_delete(5)

print(f"{with_new_plans:.2f} s with new plans, and {with_kept_plans:.2f} s with kept ones")
assert with_kept_plans < 2.5 * with_new_plans
