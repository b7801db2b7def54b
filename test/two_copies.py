#!/usr/bin/env python3
"""Five regions work on shared tasks at the same time, through two copies of the server."""
import time
from concurrent.futures import ThreadPoolExecutor

from service import PORT, add_person, call, running

REGIONS = range(5)
TASKS_PER_REGION = 20


def send(region, method, path, body=None):
    status, reply = call(token, method, path, body, port=PORT + region % 2)
    assert status in (200, 201, 204), (method, path, status, reply)
    return reply


def column_path(board, index):
    return f"/boards/{board['id']}/columns/{board['columns'][index]['id']}"


def work(region):
    """Adds tasks, shares each with the next region and the hub, and finishes every other one."""
    board, neighbor = boards[region], boards[(region + 1) % len(boards)]
    ids = []
    for n in range(TASKS_PER_REGION):
        task = send(region, "POST", f"/boards/{board['id']}/tasks", {"title": f"task {n}"})["id"]
        for other in (neighbor, hub):
            send(region, "POST", f"/boards/{other['id']}/cards", {"task_id": task})
        send(region, "PUT", f"/tasks/{task}/assignees/{ann}")
        column = board["columns"][1 + n % 2]["id"]
        send(region, "POST", f"/boards/{board['id']}/cards/{task}/move", {"column_id": column})
        ids.append(task)
    return ids


with running(PORT), running(PORT + 1), ThreadPoolExecutor(len(REGIONS)) as pool:
    ann, token = add_person("ann")
    hub = send(0, "POST", "/boards", {"name": "hub"})
    boards = [send(region, "POST", "/boards", {"name": f"region {region}"}) for region in REGIONS]

    started = time.monotonic()
    made = list(pool.map(work, REGIONS))
    list(pool.map(lambda region: send(region, "DELETE", f"/boards/{boards[region]['id']}"), REGIONS))
    print(f"{time.monotonic() - started:.2f} s")

    # The hub now has every task once, with each region's in the order that it sent them.
    for index, is_finished in [(0, False), (2, True)]:
        tasks = send(0, "GET", f"{column_path(hub, index)}/cards")["items"]
        assert len(tasks) == len(REGIONS) * TASKS_PER_REGION // 2
        for task in tasks:
            assert task["is_finished"] == is_finished
            assert task["home_board_id"] == hub["id"] and task["assignee_ids"] == [ann]
        for ids in made:
            assert [task["id"] for task in tasks if task["id"] in ids] == ids[is_finished::2]
