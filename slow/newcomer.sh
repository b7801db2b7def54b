#!/bin/sh
# Runs test/newcomer.py beside 900,000 older tasks. It needs the same settings as largest.sh.
set -e
exec "$(dirname "$0")/../test/newcomer.py" 10000
