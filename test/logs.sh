#!/bin/sh
# A stage's log has all that it wrote to standard error.
set -eu
. "$(dirname "$0")/helpers.sh"

# Checks that stage a's log has exactly these lines.
expect_log() {
  printf '%s\n' "$@" > expected
  cmp -s expected night/logs/a.log || fail "$(cat pipeline.json; diff expected night/logs/a.log)"
}

make_claims 1
declare_stage 'echo rates are stale > /dev/stderr; cat; echo done > /dev/stderr'
expect_run 0
expect_log 'rates are stale' done
