#!/bin/sh
# Runs test/largest_audit.py in full, which takes over a minute. It goes on to compare two rounds of
# the largest size, and to carry one into the next while other writes wait.
set -e
cd "$(dirname "$0")/.."
COMPARE_AND_CARRY=1 exec stet test --scripts --only largest_audit --script-env COMPARE_AND_CARRY "$@"
