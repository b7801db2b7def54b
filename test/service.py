"""What the scripts share: starting the built program, calling it, and reaching its database."""
import contextlib
import http.client
import json
import os
import subprocess
import time
from concurrent.futures import ThreadPoolExecutor, wait
from pathlib import Path
from urllib.parse import quote, urlencode

ADMIN_TOKEN = "the-admin-token-for-scripts"
PORT = int(os.environ["PORT"])
PROJECT = Path(__file__).resolve().parent.parent
TABLES = ("account", "board", "membership", "board_column", "task", "card", "assignee", "offer")


def call(token, method, path, body=None, port=PORT):
    """Returns the reply's status, and its JSON if it has any."""
    with contextlib.closing(http.client.HTTPConnection("127.0.0.1", port, timeout=300)) as server:
        headers = {"Authorization": f"Bearer {token}", "Content-Type": "application/json"}
        server.request(method, path, None if body is None else json.dumps(body), headers)
        reply = server.getresponse()
        content = reply.read()
        return reply.status, json.loads(content) if content.startswith(b"{") else None


@contextlib.contextmanager
def running(port=PORT, **overrides):
    settings = {**os.environ, "ADMIN_TOKEN": ADMIN_TOKEN, "PORT": str(port), **overrides}
    server = subprocess.Popen([os.environ["PROGRAM"]], env=settings)
    try:
        deadline = time.monotonic() + 60
        while not is_ready(port):
            assert server.poll() is None and time.monotonic() < deadline, "it didn't start"
            time.sleep(0.1)
        yield
    finally:
        server.terminate()
        server.wait()


def is_ready(port):
    try:
        return call(ADMIN_TOKEN, "GET", "/healthz", port=port)[0] == 200
    except ConnectionError:
        return False


def add_person(name):
    """Returns a new account's id and token."""
    _, account = call(ADMIN_TOKEN, "POST", "/accounts", {"name": name, "role": "member"})
    _, issued = call(ADMIN_TOKEN, "POST", f"/accounts/{account['id']}/token")
    return account["id"], issued["token"]


def database_url(**options):
    url = os.environ["DATABASE_URL"]
    return f"{url}{'&' if '?' in url else '?'}{urlencode(options, quote_via=quote)}"


def sql(statements):
    command = ["psql", os.environ["DATABASE_URL"], "-XAtq", "-v", "ON_ERROR_STOP=1", "-c", statements]
    return subprocess.run(command, check=True, stdout=subprocess.PIPE, text=True).stdout.strip()


def load(statements):
    """Like `sql`, but skips the rules that span rows, which take most of the time to add many."""
    sql("".join(f"alter table {table} disable trigger user;" for table in TABLES))
    sql(statements)
    sql("".join(f"alter table {table} enable trigger user;" for table in TABLES))


def count(rows):
    return int(sql(f"select count(*) from {rows}"))


def freeze_statistics():
    """Has Postgres look at the tables now, and not again.

    Left alone, it looks once a tenth of a table has changed, which a large one can take months to do.
    """
    for table in TABLES:
        sql(f"alter table {table} set (autovacuum_enabled = false)")
        sql(f"vacuum analyze {table}")


def expect_no_stall(token, path, bystander):
    """Deletes something within 10 s, and doesn't fail a change that's sent a second into that."""
    with ThreadPoolExecutor(1) as pool:
        started = time.monotonic()
        deletion = pool.submit(call, token, "DELETE", path)
        wait([deletion], timeout=1)
        other_status, _ = call(bystander, "POST", "/boards", {"name": "other"})
        status, _ = deletion.result()
        took = time.monotonic() - started

    print(f"{took:6.2f} s  {status} DELETE {path}, and {other_status} for the bystander", flush=True)
    assert (status, other_status) == (204, 201) and took < 10
