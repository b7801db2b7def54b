#!/usr/bin/env python3
"""Checks that a heavy change is about as quick under plans that Postgres has kept as under new ones.

Once a connection has run a statement a few times, Postgres may keep one plan for it, which takes
each list to have ten items. Whether it does varies from run to run, so this tells it to.
"""
import time

from rows import DONE, TO_DO, add_boards, add_tasks, column_id, column_path
from service import add_person, call, database_url, running, sql

# Ann is account 2. Boards 1 to 4 share 10,000 tasks, and boards 5 to 8 share another 10,000.
FILL = f"""
{add_boards(range(1, 9), admin=2)}
{add_tasks(range(1, 10_001), home=1, on_boards=4)}
{add_tasks(range(10_001, 20_001), home=5, on_boards=4)}
"""


def finish_and_delete(board):
    """Finishes all of the board's tasks, deletes it, and returns how long that took."""
    started = time.monotonic()
    assert call(token, "POST", f"{column_path(board, TO_DO)}/combine", {"into": column_id(board, DONE)})[0] == 204
    assert call(token, "DELETE", f"/boards/{board}")[0] == 204
    return time.monotonic() - started


with running():
    _, token = add_person("ann")
    sql(FILL)
    sql("analyze")
    with_new_plans = finish_and_delete(1)

with running(DATABASE_URL=database_url(options="-c plan_cache_mode=force_generic_plan")):
    with_kept_plans = finish_and_delete(5)

print(f"{with_new_plans:.2f} s with new plans, and {with_kept_plans:.2f} s with kept ones")
assert with_kept_plans < 2.5 * with_new_plans
