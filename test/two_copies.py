#!/usr/bin/env python3
"""Five people work on shared tasks at the same time, through two copies of the server.

Each runs one region's board, and is a member of the next region's and of the hub.
"""
import time
from concurrent.futures import ThreadPoolExecutor

from service import PORT, add_person, call, running

REGIONS = range(5)
TASKS_PER_REGION = 20


def send(region, method, path, body=None):
    status, reply = call(tokens[region], method, path, body, port=PORT + region % 2)
    assert status in (200, 201, 204), (method, path, status, reply)
    return reply


def admit(region, board, person):
    send(region, "PUT", f"/boards/{board['id']}/members/{person}", {"role": "member"})


def column_path(board, index):
    return f"/boards/{board['id']}/columns/{board['columns'][index]['id']}"


def work(region):
    """Adds tasks, shares each with the next region and the hub, and finishes every other one."""
    board, neighbor = boards[region], boards[(region + 1) % len(boards)]
    ids = []
    for n in range(TASKS_PER_REGION):
        task = send(region, "POST", f"/boards/{board['id']}/tasks", {"title": f"task {n}"})["id"]
        for other in (neighbor, hub):
            send(region, "POST", f"/boards/{other['id']}/cards", {"task_id": task})
        send(region, "PUT", f"/tasks/{task}/assignees/{people[region]}")
        column = board["columns"][1 + n % 2]["id"]
        send(region, "POST", f"/boards/{board['id']}/cards/{task}/move", {"column_id": column})
        ids.append(task)
    return ids


with running(PORT), running(PORT + 1), ThreadPoolExecutor(len(REGIONS)) as pool:
    people, tokens = zip(*(add_person(f"person {region}") for region in REGIONS))
    hub = send(0, "POST", "/boards", {"name": "hub"})
    boards = [send(region, "POST", "/boards", {"name": f"region {region}"}) for region in REGIONS]
    for region in REGIONS:
        neighbor = (region + 1) % len(boards)
        admit(neighbor, boards[neighbor], people[region])
    for person in people[1:]:
        admit(0, hub, person)

    started = time.monotonic()
    made = list(pool.map(work, REGIONS))
    list(pool.map(lambda region: send(region, "DELETE", f"/boards/{boards[region]['id']}"), REGIONS))
    print(f"{time.monotonic() - started:.2f} s")

    # The hub now has every task once, with each region's in the order that it sent them.
    for index, is_finished in [(0, False), (2, True)]:
        tasks = send(0, "GET", f"{column_path(hub, index)}/cards")["items"]
        assert len(tasks) == len(REGIONS) * TASKS_PER_REGION // 2
        for task in tasks:
            assert task["is_finished"] == is_finished
            assert task["home_board_id"] == hub["id"]
        for person, ids in zip(people, made):
            theirs = [task for task in tasks if task["id"] in ids]
            assert [task["id"] for task in theirs] == ids[is_finished::2]
            assert all(task["assignee_ids"] == [person] for task in theirs)
