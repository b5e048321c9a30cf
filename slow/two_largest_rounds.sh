#!/bin/sh
# Runs test/largest_audit.py with its second round, which takes over a minute.
set -e
cd "$(dirname "$0")/.."
TWO_ROUNDS=1 exec stet test --scripts --only largest_audit --script-env TWO_ROUNDS "$@"
