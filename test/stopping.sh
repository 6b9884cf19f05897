#!/bin/sh
# Runs that are cut short, with real processes and signals.
set -eu
. "$(dirname "$0")/helpers.sh"

# The command has exited, but something that it left behind holds its reject pipe open. So the claim
# that it kept isn't missing, and the stage after it isn't told that its input is complete.
make_claims 3
declare_branching 'sed 1d; sleep 120 >&- & echo $! > sleeper' 'cat; touch saw-end' cat
expect_run 1 --timeout 3s
expect_text out 'validate exited successfully with an output still open:'
expect_text out 'unsettled: 1 claim had'
expect_no_text out missing
await is_gone sleeper
[ ! -e saw-end ] || fail "a stage saw the end of an input that was cut short"

# Nor does its journey call it missing, whichever of the two outputs was left open.
expect_unsettled() {
  expect_exit 0 "$PROGRAM" journey night C1
  expect_text out 'unsettled: 1 claim had'
  expect_no_text out missing
}

expect_unsettled
declare_branching 'sed 1d; sleep 120 3>&- & echo $! > sleeper' cat cat
expect_run 1 --timeout 3s
expect_no_text out missing
await is_gone sleeper
expect_unsettled

# If both have closed, it's missing, though the stage itself had to be stopped.
declare_branching cat cat 'sed 1d; exec >&- 3>&-; sleep 120'
expect_run 1 --timeout 3s
expect_text out 'missing: C1 (100 cents)'
expect_exit 0 "$PROGRAM" journey night C1
expect_text out 'missing: C1 (100 cents)'
expect_no_text out unsettled

# A stage that never reads, and ignores SIGTERM, doesn't hold up the stages before it.
make_claims 40000
echo 'trap "" TERM; echo $$ > sleeper; sleep 120' > stubborn.sh
declare_branching cat cat 'sh stubborn.sh'
expect_run 1 --timeout 3s
[ "$(grep -c ' balanced$' out)" = 2 ] || fail "an earlier stage didn't finish"
expect_text out 'unsettled: 40,000 claims had'
await is_gone sleeper

# A stage has written everything and closed its outputs, but never exits.
make_claims 3
declare_branching cat cat 'cat; exec >&- 3>&-; sleep 120'
expect_run 1 --timeout 3s
expect_text out 'split was stopped.'

# A stage's own timeout(1) puts its command in another process group. That's stopped too.
make_claims 3
declare_branching cat cat 'timeout 120 sh -c "echo \$\$ > sleeper; sleep 120" | cat'
expect_run 1 --timeout 3s
await is_gone sleeper

# SIGTERM stops the stages, saves a report and releases nothing.
rm -r night sleeper
echo 'cat; echo $$ > sleeper; sleep 120' > slow.sh
declare_branching cat cat 'sh slow.sh'
"$PROGRAM" run pipeline.json in --out night > out 2> err &
watcher=$!
await test -s sleeper
kill "$watcher"
code=0
wait "$watcher" || code=$?
[ "$code" = 143 ] || fail "expected to end by SIGTERM, but got $code"
expect_text night/report.txt 'split was stopped'
[ ! -e night/batch.csv ] || fail "a batch was released"
await is_gone sleeper

# So it does once the stages have finished. A lock on the folder keeps the run from saving till then.
rm -r night
declare_branching cat cat 'cat; echo $$ > last; until [ -e locked ]; do sleep 0.1; done'
"$PROGRAM" run pipeline.json in --out night > out 2> err &
watcher=$!
await test -s last
exec 5< night
flock 5
touch locked
await is_gone last
sleep 0.5
kill "$watcher"
exec 5<&-
code=0
wait "$watcher" || code=$?
[ "$code" = 143 ] || fail "expected to end by SIGTERM, but got $code"
[ ! -e night/batch.csv ] || fail "a batch was released"
expect_exit 0 "$PROGRAM" journey night C1
expect_text out 'The batch was NOT released.'

# Under nohup, the operator can log out.
rm -r night
declare_branching cat cat 'touch started; sleep 1; cat'
nohup "$PROGRAM" run pipeline.json in --out night > out 2> err &
watcher=$!
await test -e started
kill -HUP "$watcher"
wait "$watcher" || fail "SIGHUP stopped a run under nohup"
expect_same_lines in night/batch.csv

# A logger that the operator's script started before it became the run isn't stopped with the stages.
rm -r night
mkfifo log
declare_branching cat cat 'sleep 120 &'
expect_exit 1 sh -c '(cat log > logged; touch logger-done) &
  exec "$PROGRAM" run pipeline.json in --out night --timeout 1s > log'
await test -e logger-done
expect_text logged 'HELD: no batch was released'

# Half a line that was written by the time limit is no altered amount, and isn't in a journey.
printf '%s\n' C-1,,100 C-2,,200 > in
declare_stage "printf 'C-1,,100\\nC-2,,2'; exec sleep 120"
expect_run 1 --timeout 2s
expect_text err 'the time limit ran out'
expect_output <<'END'
stage  in  cents  main  cents  reject  cents
a       2    300     1    100       0      0  UNFINISHED

a was stopped with an output still open:
  unsettled: 1 claim had yet to come out in full

HELD: no batch was released. See night/report.txt
END
expect_exit 0 "$PROGRAM" journey night C-2
expect_output <<'END'
pipe   to  record
input  a   C-2,,200

a was stopped with an output still open:
  unsettled: 1 claim had yet to come out in full

0 cents reached the batch, and 0 the rejects. The batch was NOT released.
END
