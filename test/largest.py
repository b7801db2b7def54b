#!/usr/bin/env python3
"""Fills every quota, and then makes the heaviest requests and prints how long each took.

Every other change waits for such a request, so its work should only grow with the rows that it
touches. Each is timed against storing all of the rows, which suits any machine.

The first argument says how many of a full board's tasks are as large and as widely shared as a task
can be. The second says how many times as long as the storing a request may take.
"""
import sys
import time

from rows import DOING, DONE, TO_DO, add_boards, add_cards, add_tasks, column_id, column_path
from service import add_person, call, count, running, sql

SHARED = int(sys.argv[1]) if len(sys.argv) > 1 else 500
MOST_FILLS = int(sys.argv[2]) if len(sys.argv) > 2 else 2


def longest_name(id):
    return f"rpad({id}::text, 100, '🌍')"


# Ann is account 2. Board 1 has 10,000 tasks, and the shared ones are on boards 2 to 20 too. Those
# are assigned to Ann and 19 others, who are on no board past 3. All 20 boards have about 1,000
# members, and 100 columns. Each board's and column's name is its id, padded to the longest that a
# name may be.
FILL = f"""
insert into account (name, role) select 'person ' || n, 'member' from generate_series(3, 1002) n;
{add_boards(range(1, 21), admin=2, columns=100, name=longest_name)}
{add_boards(range(21, 1001), admin=2, name=longest_name)}
insert into membership select 1, n, 'member' from generate_series(3, 1001) n;
insert into membership select b, n, 'member' from generate_series(2, 3) b, generate_series(4, 21) n;
insert into membership select b, n, 'member' from generate_series(2, 20) b, generate_series(22, 1001) n;
{add_tasks(range(1, 10_001), home=1, title="repeat('🌍', 200)", description=f"repeat('🌍', 5000 * (t <= {SHARED})::int)")}
{add_cards(range(1, SHARED + 1), range(2, 21))}
insert into assignee select t, n from generate_series(1, {SHARED}) t, generate_series(2, 21) n;
"""

# Each of the first 1,000 tasks, and any other that's shared, has 20 offers waiting, and every other
# one is of the home. Persons 3 and 4 made ten each. They fill boards 101 to 120, and so on.
OFFERED = max(SHARED, 1000)
FILL_OFFERS = f"""
update board set takes_offers = true;
insert into offer (task_id, board_id, offered_by, as_home, title, description)
  select id, 101 + (id - 1) / 1000 * 20 + n, 3 + n / 10, n % 2 = 1, title, description
  from task, generate_series(0, 19) n where id <= {OFFERED} order by id, n;
"""


def expect(status, method, path, body=None):
    started = time.monotonic()
    got, reply = call(token, method, path, body)
    took = time.monotonic() - started
    print(f"{took:6.2f} s  {got} {method} {path}", flush=True)
    assert got == status, reply
    assert took < MOST_FILLS * fill_time, "its work seems to grow faster than the data"
    return reply


def expect_quota(name, method, path, body=None):
    reply = expect(409, method, path, body)
    assert reply["code"] == "quota" and name in reply["error"], reply


def listed_ids(path):
    page = expect(200, "GET", path)
    ids = [item["id"] for item in page["items"]]
    while "next" in page:
        _, page = call(token, "GET", f"{path}?after={page['next']}")
        ids += [item["id"] for item in page["items"]]
    return ids


def expect_names(path):
    """Reads a full page of tasks that are each on 20 boards."""
    cards = [card for task in expect(200, "GET", path)["items"] for card in task["cards"]]
    assert len(cards) == 200 * 20
    for card in cards:
        assert card["board_name"] == str(card["board_id"]).ljust(100, "🌍"), card
        assert card["column_name"] == str(card["column_id"]).ljust(100, "🌍"), card


def recall_from_every_board(task):
    """Gives a task of board 21 all the boards and assignees that it may have, and takes it back."""
    sql(f"""
        {add_cards([task], range(2, 21), DOING)}
        insert into assignee select {task}, n from generate_series(4, 23) n
        """)
    path = f"/tasks/{task}/recall"
    expect(409, "POST", path, {"keep": list(range(2, 10_000))})
    kept = expect(200, "POST", path, {"keep": [9] * 21_800})  # Nearly the largest body.
    assert [card["board_id"] for card in kept["cards"]] == [21, 9] and kept["assignee_ids"] == [22, 23]
    alone = expect(200, "POST", path, {"keep": []})
    assert [card["board_id"] for card in alone["cards"]] == [21] and alone["assignee_ids"] == []


def offer_to_full_boards(task):
    """Offers a task of board 21 to boards that are at their quotas, and hands over its home."""
    path = f"/tasks/{task}/offers"
    expect_quota("offers_per_board", "POST", path, {"board_id": 101})
    expect(204, "POST", "/offers/1/decline")
    expect(204, "POST", f"/offers/{expect(201, 'POST', path, {'board_id': 101})['id']}/withdraw")

    to_full = expect(201, "POST", path, {"board_id": 1})
    expect_quota("cards_per_board", "POST", f"/offers/{to_full['id']}/accept", {})
    for board in (22, 21):
        home = expect(201, "POST", path, {"board_id": board, "as_home": True})
        assert expect(200, "POST", f"/offers/{home['id']}/accept", {})["home_board_id"] == board
    expect(204, "DELETE", f"/boards/22/cards/{task}")


with running():
    _, token = add_person("ann")
    started = time.monotonic()
    sql(FILL)
    fill_time = time.monotonic() - started
    print(f"{fill_time:6.2f} s  to store the rows", flush=True)
    sql(FILL_OFFERS)

    expect_quota("boards_per_creator", "POST", "/boards", {"name": "more"})
    expect_quota("members_per_board", "PUT", "/boards/1/members/1002", {"role": "member"})
    expect_quota("columns_per_board", "POST", "/boards/1/columns", {"name": "more"})
    expect_quota("cards_per_board", "POST", "/boards/1/tasks", {"title": "more"})
    expect_quota("boards_per_task", "POST", "/boards/21/cards", {"task_id": 1})
    expect_quota("assignees_per_task", "PUT", "/tasks/1/assignees/22")
    expect_quota("offers_per_task", "POST", "/tasks/1/offers", {"board_id": 21})
    expect_quota("boards_per_task", "POST", "/offers/2/accept", {})
    expect(200, "PUT", "/boards/1/members/1001", {"role": "admin"})
    expect(200, "PUT", "/tasks/1/assignees/21")
    longest = expect(201, "POST", "/boards/21/tasks", {"title": "🌍" * 200, "description": "🌍" * 5000})
    offer_to_full_boards(longest["id"])
    recall_from_every_board(longest["id"])
    expect(204, "DELETE", f"/tasks/{longest['id']}")

    assert len(listed_ids("/boards")) == len(listed_ids("/boards/1/members")) == 1000
    assert listed_ids("/me/tasks") == list(range(1, SHARED + 1))
    assert len(listed_ids("/directory")) == len(listed_ids("/boards/102/offers")) == 1000
    assert listed_ids("/tasks/1/offers") == list(range(1, 21))
    expect_names("/me/tasks")
    expect_names(f"{column_path(20, TO_DO)}/cards")
    assert len(expect(200, "GET", "/tasks/1")["cards"]) == 20
    assert len(expect(200, "PATCH", "/tasks/1", {"title": "🌎" * 200})["cards"]) == 20

    expect(204, "DELETE", column_path(3, TO_DO))
    expect(200, "POST", "/tasks/10000/finish")
    expect(200, "POST", "/boards/1/cards/10000/move", {"column_id": column_id(1, TO_DO), "before": 1})
    expect(204, "POST", f"{column_path(1, 100)}/move", {"before": column_id(1, TO_DO)})
    expect(204, "POST", f"{column_path(1, TO_DO)}/combine", {"into": column_id(1, DOING)})
    expect(204, "POST", f"{column_path(1, DOING)}/combine", {"into": column_id(1, DONE)})
    assert listed_ids(f"{column_path(1, DONE)}/cards") == [10000, *range(1, 10000)]
    assert count("card where not is_finished") == 0
    for verb, column in (("reopen", TO_DO), ("finish", DONE)):
        moved = expect(200, "POST", f"/tasks/1/{verb}")
        assert moved["cards"][-1]["column_name"] == str(column_id(20, column)).ljust(100, "🌍")

    expect(204, "DELETE", "/boards/1/members/3")
    assert count("assignee") == 19 * SHARED
    assert count("offer where state = 'waiting'") == 10 * OFFERED
    expect(204, "DELETE", "/boards/1/cards/1")
    expect(204, "DELETE", "/boards/1")
    expect(204, "DELETE", "/boards/2")
    assert count("task") == count("task where home_board_id = 4") == count("assignee") == SHARED
    assert count("offer where state = 'lapsed'") == 20 * SHARED - 1
    expect(204, "DELETE", "/boards/101")
    assert count("offer") == 20 * SHARED - min(SHARED, 1000)
    expect(204, "DELETE", f"{column_path(4, DONE)}/cards")
    assert count("task where home_board_id = 5") == SHARED and count("card") == 16 * SHARED
