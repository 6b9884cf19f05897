#!/bin/sh
# Stages that write more than a pipe may carry, with real processes.
set -eu
. "$(dirname "$0")/helpers.sh"

# The limits with no option, each met exactly and then passed. Empty lines count.
echo C-1,,100 > in
declare_stage "cat; yes '' | head -n 4999999"
expect_run 0
declare_stage "cat; yes '' | head -n 5000000"
expect_run 1
expect_text out '  over the limit: its main pipe went past --max-lines 5000000'
declare_stage 'printf C-1,,100,; head -c 499999991 /dev/zero'
expect_run 0
declare_stage 'printf C-1,,100,; head -c 499999992 /dev/zero'
expect_run 1
expect_text out '  over the limit: its main pipe went past --max-bytes 500000000'

# A stage that loops, and whose lines aren't records.
declare_stage yes
expect_run 1
expect_text out '  over the limit: its main pipe went past --max-lines 5000000'
[ "$(wc -l < night/pipes/a.main.csv)" = 5000000 ] || fail "the pipe's copy has the wrong size"

# Nothing is missing from such a stage, and its journeys don't repeat the line about the limit.
printf 'C-1,,100\nC-2,,200\n' > in
declare_stage 'yes C-1,,100; sleep 8'
expect_run 1 --max-lines 2
expect_output <<'END'
stage  in  cents  main  cents  reject  cents
a       2    300     2    200       0      0  UNFINISHED

a was stopped with an output still open:
  over the limit: its main pipe went past --max-lines 2
  unsettled: 1 claim had yet to come out in full
  doubled: an extra C-1 (100 cents) came out

HELD: no batch was released. See night/report.txt
END
expect_exit 0 "$PROGRAM" journey night C-2
expect_output <<'END'
pipe   to  record
input  a   C-2,,200

a was stopped with an output still open:
  unsettled: 1 claim had yet to come out in full

0 cents reached the batch, and 0 the rejects. The batch was NOT released.
END

# One endless line, in the reject pipe.
echo C-1,,100 > in
declare_stage 'cat >&3; cat /dev/zero >&3; sleep 8' may=reject
expect_run 1 --max-bytes 100
expect_output <<'END'
stage  in  cents  main  cents  reject  cents
a       1    100     0      0       1    100  UNFINISHED

a was stopped with an output still open:
  over the limit: its reject pipe went past --max-bytes 100

HELD: no batch was released. See night/report.txt
END

# Each pipe has the limits to itself.
make_claims 4
declare_pipeline \
  "$(stage validate "$halve" split may=reject reject_to=review)" \
  "$(stage review cat split may=reject)" \
  "$(stage split 'sed -n "1~2p; 2~2w /dev/fd/3"' batch may=reject)"
expect_run 0 --max-lines 2 --max-bytes 26

# If a stage goes over in its other pipe as it's being stopped, only the first is named.
declare_stage "trap '' TERM; seq 9 >&3; sleep 0.5; seq 9"
expect_run 1 --max-lines 3
[ "$(grep 'over the limit' out)" = '  over the limit: its reject pipe went past --max-lines 3' ] ||
  fail "expected just the reject pipe to be named"

# Four pipes go over at about the same time. No stage gets two lines, and each copy is cut to fit.
make_claims 2
looping='until [ -e validate ] && [ -e review ]; do :; done; yes >&3 & yes'
declare_branching "touch validate; $looping" "touch review; $looping" cat
for _ in $(seq 10); do
  rm -f validate review
  expect_run 1 --max-lines 3
  [ "$(grep -c 'over the limit' out)" -ge 1 ] || fail "no stage was named"
  [ "$(grep -A 1 'still open:$' out | grep -c 'over the limit')" = "$(grep -c 'over the limit' out)" ] ||
    fail "a line about a limit isn't its stage's first problem"
  for copy in night/pipes/*; do [ "$(wc -l < "$copy")" -le 3 ] || fail "$copy is too long"; done
  expect_no_text out missing
done

# The command has exited, and its other pipe has closed. What it left behind is still stopped.
declare_stage 'exec 3>&-; (sleep 0.5; seq 9; exec sleep 120) & echo $! > sleeper'
expect_run 1 --max-lines 3
expect_text out 'a exited successfully with an output still open:'
expect_no_text out missing
is_gone sleeper || fail "a process was left running"

# The other stages are stopped too, and don't see the end of an input that was cut.
make_claims 4
declare_branching 'cat; echo' 'sleep 120' 'cat > /dev/null; touch saw-end'
expect_run 1 --max-lines 4
[ "$(grep -c 'over the limit' out)" = 1 ] || fail "expected just one stage to be over the limit"
expect_no_text out missing
[ ! -e saw-end ] || fail "a stage saw the end of an input that was cut short"
