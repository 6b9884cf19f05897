#!/bin/sh
# Real processes and pipes: what the simulated machine can't show.
set -eu
. "$(dirname "$0")/helpers.sh"

# Far more than a pipe holds goes down each branch, and two stages write to a third at once.
make_claims 40000
declare_branching "$halve" "$halve" "$itemize | sort -r"
expect_run 0
grep -Eq '^validate +40000 +[0-9]+ +20000 +[0-9]+ +20000 ' out || fail "validate's counts"
grep -Eq '^split +30000 +[0-9]+ +60000 ' out || fail "split's counts"
awk 'NR % 4' in | sh -c "$itemize" > expected
expect_same_lines expected night/batch.csv
awk 'NR % 4 == 0' in > expected
expect_same_lines expected night/rejects.csv

# A stage that stops reading is blamed for the rest, and the stage before it isn't disturbed.
declare_branching cat cat "head -n 10"
expect_run 1
expect_text out 'missing: C11 (1100 cents)'
expect_text out 'and 39970 more'
[ "$(grep -c missing: night/report.txt)" = 39990 ] || fail "the saved report leaves some out"
[ "$(grep -c ' balanced$' out)" = 2 ] || fail "another stage was blamed"

# Nor does the run hang if something that the stage left behind holds its input without reading.
declare_branching cat cat 'exec 4<&0; sleep 120 <&4 >&- 2>&- 3>&- & echo $! > sleeper'
expect_run 1
kill "$(cat sleeper)"
expect_text out 'missing: C1 (100 cents)'

# A claim isn't missing just because the command has exited and one of its outputs has closed.
make_claims 2
declare_branching 'read -r first; cat; (sleep 1; echo "$first" >&3) >&- &' cat cat
expect_run 0
declare_branching 'read -r first; cat >&3; (sleep 1; echo "$first") 3>&- &' cat cat
expect_run 0

# Half a line isn't mixed with a line from another pipe, and a last line needs no newline.
declare_branching 'printf C1,,1; sleep 0.3; echo C2,,200 >&3; sleep 0.3; printf 00' cat cat
expect_run 0
printf 'C1,,100\nC2,,200\n' > expected
expect_same_lines expected night/batch.csv

# No stage gets an empty line from either pipe, even a last one that's only a carriage return. The
# batch and the rejects keep those that were written straight to them.
printf '\nC1,,100\n\r\nC2,,50\n\n' > in
declare_branching 'sed "s/$/,ok/"; printf "\n\r\n"; printf "\n\r" >&3' \
  'tee read-review; printf "\r\n" >&3' 'tee read-split; echo'
expect_run 0
cmp read-review /dev/null
printf 'C1,,100,ok\nC2,,50,ok\n' | cmp read-split -
printf 'C1,,100,ok\nC2,,50,ok\n\n' | cmp night/batch.csv -
printf '\r\n' | cmp night/rejects.csv -
printf '\n\r\n' | cmp night/pipes/validate.reject.csv -
make_claims 2

# A claim down both pipes, and a reject by a stage that may not reject.
declare_branching 'tee /dev/fd/3' cat cat
expect_run 1
expect_text out 'doubled: an extra C2 (200 cents)'
expect_no_text out 'split exited'
declare_branching cat cat "$halve"
expect_run 1
expect_text out 'not allowed: C2 (200 cents) was rejected'

# A stage that's killed after it has written everything, and a command that doesn't exist.
declare_branching cat cat 'cat; kill -9 $$'
expect_run 1
expect_text out 'split was killed by signal 9.'
declare_branching cat no-such-command cat
expect_run 1
expect_text out 'review exited with code 127.'
expect_text night/logs/review.log no-such-command

# One stage does four kinds of damage, and each is named.
printf '%s\n' C-1,,100 C-2,,100 C-3,,70 C-4,,50 > in
printf '%s\n' C-1,,100 C-1,,100 C-3,door,70 > main.txt
declare_stage 'cat > /dev/null; cat main.txt; echo C-4,,50 >&3'
expect_run 1
expect_output <<'END'
stage  in  cents  main  cents  reject  cents
a       4    320     3    270       1     50  UNBALANCED

a exited successfully:
  doubled: an extra C-1 (100 cents) came out
  missing: C-2 (100 cents) went in and never came out
  not allowed: C-3 was split
  not allowed: C-4 (50 cents) was rejected

HELD: no batch was released. See night/report.txt
END

# Mending the pipe's copy doesn't bring the lost claim back.
printf '%s\n' C-1,,100 C-2,,100 C-3,door,70 > night/pipes/a.main.csv
expect_exit 2 "$PROGRAM" journey night C-2
expect_output < /dev/null
expect_text err 'its pipes/a.main.csv has changed since the run'

# A stage that passes on another's unreadable line, and then fails, answers only for failing.
printf '%s\n' C-1,,100 C-2,,200 > in
cat > pipeline.json <<'END'
{"stages": [
  {"name": "a", "run": "sed s/,,100/,,1.00/", "main_to": "b"},
  {"name": "b", "run": "sed 's/$/,ok/'; exit 4", "main_to": "batch"}
]}
END
expect_run 1
expect_output <<'END'
stage  in  cents  main  cents  reject  cents
a       2    300     1    200       0      0  UNBALANCED
b       1    200     1    200       0      0  FAILED

a exited successfully:
  missing: C-1 (100 cents) went in and never came out
  unreadable: "C-1,,1.00" in its main pipe: an amount has to be a whole number of cents that fits in 64 bits

b exited with code 4.

HELD: no batch was released. See night/report.txt
END
