#!/bin/sh
# A stage's log has all that it wrote to standard error.
set -eu
. "$(dirname "$0")/helpers.sh"

# Checks that stage a's log has exactly these lines.
expect_log() {
  printf '%s\n' "$@" > expected
  cmp -s expected night/logs/a.log || fail "$(cat pipeline.json; diff expected night/logs/a.log)"
}

make_claims 1
declare_stage 'echo rates are stale > /dev/stderr; cat; echo done > /dev/stderr'
expect_run 0
expect_log 'rates are stale' done
[ "$(stat -c %a night/logs/a.log)" = 600 ] || fail "others can read the log"

# Each of these copies its input to standard error, and most of them open it afresh.
cat > ways <<'END'
cat >&2
cat > /dev/stderr
cat >> /dev/stderr
cat 1<> /dev/stderr
cat > /dev/fd/2
cat > /proc/self/fd/2
tee /dev/stderr > /dev/null
awk '{ print > "/dev/stderr" }'
sed -n 'w /dev/stderr'
END

# This writes a line in every way, and then far more than a pipe holds.
{ awk '{ print "echo $1 " NR " | " $0 }' ways; echo 'seq 50000 > /dev/stderr'; } > talk.sh
expect_talk() {
  expect_log "$(for occasion in "$@"; do seq "$(wc -l < ways)" | sed "s/^/$occasion /"; seq 50000; done)"
}

# Before its records, after them, and once its outputs have closed.
declare_stage 'sh talk.sh first; cat; sh talk.sh then; exec > /dev/null 3>&-; sh talk.sh last'
expect_run 0
expect_talk first then last

# While it's being stopped, for any reason, and even if its command has exited.
cat > stopped.sh <<'END'
trap 'trap "" TERM; sh talk.sh stopping; exit 1' TERM
sh talk.sh running
sleep 120 &
eval "$1"
wait
END
for ending in '' '&'; do
  declare_stage "sh stopped.sh : $ending"
  expect_run 1 --timeout 4s
  expect_talk running stopping

  # These are built in. If the stop caught a program such as seq, the shell would log "Terminated".
  declare_stage "sh stopped.sh 'sleep 0.5; echo 1; echo 2; echo 3; echo 4' $ending"
  expect_run 1 --max-lines 3
  expect_talk running stopping

  declare_stage "sh stopped.sh \"sleep 0.5; kill \$(cat watcher)\" $ending"
  rm -r night
  expect_exit 143 sh -c 'echo $$ > watcher; exec "$PROGRAM" run pipeline.json in --out night'
  expect_talk running stopping
done

# A run doesn't wait for a process that holds only standard error. That lives on, and is logged.
cat > lingering.sh <<'END'
sh talk.sh early
touch talked
for _ in $(seq 1200); do [ -e run-over ] || sleep 0.1; done
sh talk.sh late
END
declare_stage 'cat; sh lingering.sh > /dev/null 3>&- & until [ -e talked ]; do sleep 0.1; done'
expect_run 0
expect_talk early
size=$(wc -c < night/logs/a.log)
touch run-over
has_grown() { [ "$(wc -c < night/logs/a.log)" = $((2 * size - $(wc -l < ways))) ]; }
await has_grown
expect_talk early late

# Nor does it wait for one that never stops writing.
declare_stage 'cat; timeout 120 yes >&2 3>&- & echo $! > writer; sleep 0.1'
expect_run 0
kill "$(cat writer)" || fail "the run waited for the writer, or killed it"

# Several stages write at once, each to its own log, and any bytes are kept.
noisy() { printf '%s' "seq 200000 | sed s/^/$1/ > /dev/stderr; cat; printf '\\377\\000' > /dev/stderr"; }
declare_branching "$(noisy validate)" "$(noisy review)" "$(noisy split)"
expect_run 0
for stage in validate review split; do
  { seq 200000 | sed "s/^/$stage/"; printf '\377\000'; } | cmp - "night/logs/$stage.log"
done

# If a log can't be written, the run says so once, and the stage goes on.
declare_stage 'seq 200000 >&2 && cat'
(ulimit -f 100; expect_run 0)
[ "$(grep -c 'the log of stage a is incomplete' err)" = 1 ] || fail "expected one warning"
