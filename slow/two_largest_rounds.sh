#!/bin/sh
# Runs test/largest_audit.py with its second round and its carry, which take over a minute.
set -e
cd "$(dirname "$0")/.."
TWO_ROUNDS=1 exec stet test --scripts --only largest_audit --script-env TWO_ROUNDS "$@"
