#!/usr/bin/env python3
"""Checks that a change's work depends on the tasks that it reaches, and on nothing around them.

A team whose people are busy elsewhere makes each heavy change. That's tried among different
neighbors, whose sizes mislead Postgres in different ways, with statistics from before the team came
and from after, and with new plans and kept ones. It counts the rows that Postgres reads, which
doesn't depend on the machine.
"""
import time

from rows import DONE, TO_DO, add_boards, add_tasks, column_id, column_path
from service import add_person, call, count, database_url, freeze_statistics, load, running, sql

TASKS = 400
TEAM_BOARDS = 3000
HOMES = [5001, 6001, 7001, 8001]  # Each round of changes uses one up.

# A task's own rows take a few hundred reads, and Postgres may rightly scan tables as small as these
# for each batch. Going through a person's boards or work even once for each task takes more.
MOST_READS_PER_TASK = 2000

# How many other people there are, and how many of their 90 boards each is on.
NEIGHBORS = [(40, 20), (20_000, 1)]


def add_staff_boards(boards):
    return add_boards(boards, admin=1, created_by="1 + b % 6")


def add_neighbors(people, boards_each):
    load(f"""
        insert into account (id, name, role) select 100 + n, 'person', 'member' from generate_series(0, {people - 1}) n;
        {add_staff_boards(range(1, 91))}
        insert into membership select 1 + (id - 100 + n) % 90, id, 'member'
          from account, generate_series(0, {boards_each - 1}) n where id >= 100;
        {add_tasks(range(1, 9001), home=f"1 + t % {people} % 90")}
        insert into assignee select id, 100 + id % {people} from task;
        insert into offer (task_id, board_id, offered_by, as_home, state, title, description)
          select id, 1 + home_board_id % 90, 100 + id % {people}, false, 'declined', '', '' from task;
        """)


def give_to_team(first):
    """Accounts 2 to 6 are each assigned to the tasks, and have offered them to a neighbor's board."""
    return f"""
        insert into assignee select id, n from task, generate_series(2, 6) n where id >= {first};
        insert into offer (task_id, board_id, offered_by, as_home, title, description)
          select id, n, n, n % 2 = 0, '', '' from task, generate_series(2, 6) n where id >= {first};
        """


def add_team():
    """Accounts 2 to 6 are on TEAM_BOARDS boards, and have other work on some. Each of HOMES has TASKS more.

    Those are on the next five boards too. Account 2 runs all six, and each of the others is on fewer.
    """
    load(f"""
        {add_staff_boards(range(101, 101 + TEAM_BOARDS))}
        insert into membership select id, n, 'member' from board, generate_series(2, 6) n where id > 100;
        {add_tasks(range(10_001, 18_001), home="101 + t % 8")}
        {give_to_team(10_001)}
        """)
    for home in HOMES:
        load(f"""
            {add_staff_boards(range(home, home + 6))}
            insert into membership select {home} + b, n, 'admin'
              from generate_series(0, 5) b, generate_series(2, 6) n where n = 2 or b + n <= 6;
            {add_tasks(range(home * 100, home * 100 + TASKS), home, on_boards=6)}
            {give_to_team(home * 100)}
            """)


def heavy_changes(home):
    return [
        ("DELETE", f"/boards/{home}/members/6", None),
        ("DELETE", f"/boards/{home + 3}/members/3", None),
        ("DELETE", f"/boards/{home}", None),
        ("DELETE", column_path(home + 1, TO_DO), None),
        ("POST", f"{column_path(home + 2, TO_DO)}/combine", {"into": column_id(home + 2, DONE)}),
        ("DELETE", f"{column_path(home + 2, DONE)}/cards", None),
    ]


def rows_read():
    """A connection only has to report its counts when it closes, so this waits for the server's to."""
    while count("pg_stat_activity where application_name = 'counted'"):
        time.sleep(0.05)
    return int(sql("""
        select (select sum(seq_tup_read) from pg_stat_user_tables where schemaname = current_schema())
          + (select sum(idx_scan + idx_tup_read) from pg_stat_user_indexes where schemaname = current_schema())
        """))


def count_reads(plans, method, path, body):
    earlier = rows_read()
    with running(DATABASE_URL=database_url(application_name="counted", options=f"-c plan_cache_mode={plans}")):
        status, reply = call(token, method, path, body)
    assert status == 204, (method, path, status, reply)
    return rows_read() - earlier


counts = []
for neighbors in NEIGHBORS:
    with running():
        ids, (token, *_) = zip(*(add_person("lead") for _ in range(5)))
    assert ids == (2, 3, 4, 5, 6), "this needs an empty database"

    add_neighbors(*neighbors)
    freeze_statistics()
    add_team()
    homes = iter(HOMES)
    for statistics in ("old", "fresh"):
        for plans in ("force_custom_plan", "force_generic_plan"):
            for method, path, body in heavy_changes(next(homes)):
                counts.append(count_reads(plans, method, path, body) // TASKS)
                print(f"{counts[-1]:6} reads per task  {neighbors}, {statistics}, {plans}: {method} {path}", flush=True)
        freeze_statistics()

    sql("set client_min_messages = warning; drop schema public cascade; create schema public")

assert min(counts) > 0, "Postgres isn't counting"
assert max(counts) <= MOST_READS_PER_TASK, "a change's work seems to depend on what's around it"
