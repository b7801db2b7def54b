#!/bin/sh
# Runs test/busy_assignees.py with full boards. It needs the same settings as largest.sh.
set -e
exec "$(dirname "$0")/../test/busy_assignees.py" 10000
