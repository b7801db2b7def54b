#!/bin/sh
# Runs test/largest.py with every task as widely shared as it can be, which takes minutes.
# It needs the built program in PROGRAM, a free PORT, and an empty database in DATABASE_URL.
set -e
exec "$(dirname "$0")/../test/largest.py" 10000 5
