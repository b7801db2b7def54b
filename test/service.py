"""What the scripts share: starting the built program, calling it, and reaching its database."""
import contextlib
import http.client
import json
import os
import subprocess
import time

ADMIN_TOKEN = "the-admin-token-for-scripts"
PORT = int(os.environ["PORT"])


def call(token, method, path, body=None, port=PORT):
    """Returns the reply's status, and its JSON if it has any."""
    with contextlib.closing(http.client.HTTPConnection("127.0.0.1", port, timeout=300)) as server:
        headers = {"Authorization": f"Bearer {token}", "Content-Type": "application/json"}
        server.request(method, path, None if body is None else json.dumps(body), headers)
        reply = server.getresponse()
        content = reply.read()
        return reply.status, json.loads(content) if content.startswith(b"{") else None


@contextlib.contextmanager
def running(port=PORT, **overrides):
    settings = dict(os.environ, ADMIN_TOKEN=ADMIN_TOKEN, PORT=str(port), **overrides)
    server = subprocess.Popen([os.environ["PROGRAM"]], env=settings)
    try:
        deadline = time.monotonic() + 60
        while not is_ready(port):
            assert server.poll() is None and time.monotonic() < deadline, "it didn't start"
            time.sleep(0.1)
        yield
    finally:
        server.terminate()
        server.wait()


def is_ready(port):
    try:
        return call(ADMIN_TOKEN, "GET", "/healthz", port=port)[0] == 200
    except ConnectionError:
        return False


def add_person(name):
    """Returns a new account's id and token."""
    _, account = call(ADMIN_TOKEN, "POST", "/accounts", {"name": name, "role": "member"})
    _, issued = call(ADMIN_TOKEN, "POST", f"/accounts/{account['id']}/token")
    return account["id"], issued["token"]


def sql(statements):
    command = ["psql", os.environ["DATABASE_URL"], "-XAtq", "-v", "ON_ERROR_STOP=1", "-c", statements]
    return subprocess.run(command, check=True, stdout=subprocess.PIPE, text=True).stdout.strip()
