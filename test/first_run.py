#!/usr/bin/env python3
"""Does what a newcomer would: starts the program, and runs the example in README.md."""
import os
import re
import subprocess
import textwrap

from service import PROJECT, running


def expect_refusal(**token):
    """Nothing listens on port 1, so this also shows that the token is checked before the database."""
    settings = {name: value for name, value in os.environ.items() if name != "ADMIN_TOKEN"}
    settings.update(token, DATABASE_URL="postgres://app@127.0.0.1:1/app")
    ended = subprocess.run([os.environ["PROGRAM"]], env=settings, capture_output=True, text=True, timeout=60)
    assert ended.returncode == 2 and "ADMIN_TOKEN" in ended.stderr, ended


expect_refusal()
expect_refusal(ADMIN_TOKEN="x" * 15)

# The page's first indented block starts the program. The next two are the example and its last reply.
blocks = re.findall(r"^    .*\n(?:\n*    .*\n)*", (PROJECT / "README.md").read_text(), re.MULTILINE)
example, last_reply = map(textwrap.dedent, blocks[1:3])

token = "x" * 16
with running(ADMIN_TOKEN=token):
    printed = subprocess.check_output(["sh", "-ec", example], env=dict(os.environ, ADMIN_TOKEN=token), text=True)

assert printed.splitlines()[-1] == last_reply.strip(), printed
