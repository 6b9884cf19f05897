#!/bin/sh
# What the batch may have of a claim that's split, when a later stage rejects some of its items.
set -eu
. "$(dirname "$0")/helpers.sh"

# The items come from the file items, and those that are marked "no" are rejected.
cat > pipeline.json <<'END'
{"stages": [
  {"name": "split", "run": "cat items", "may": ["split"], "main_to": "review"},
  {"name": "review", "run": "sh review.sh", "may": ["reject"], "main_to": "batch"}
]}
END
cat > review.sh <<'END'
awk -F, '$4 == "no" { print > "/dev/fd/3"; next } { print }'
END

# Rejecting a deductible would pay more than was claimed.
echo C-1,,100 > in
printf '%s\n' C-1,door,600 C-1,deductible,-500,no > items
expect_run 1
expect_output <<'END'
stage   in  cents  main  cents  reject  cents
split    1    100     2    100       0      0  balanced
review   2    100     1    600       1   -500  balanced

Every stage balances, but:
  wrong share: C-1 (100 cents) has 600 cents in the batch

HELD: no batch was released. See night/report.txt
END
expect_text night/report.txt '  wrong share: C-1 (100 cents) has 600 cents in the batch'
[ ! -e night/rejects.csv ] || fail "the rejects were released"

expect_exit 0 "$PROGRAM" journey night C-1
expect_output <<'END'
pipe           to       record
input          split    C-1,,100
split.main     review   C-1,door,600
split.main     review   C-1,deductible,-500,no
review.main    batch    C-1,door,600
review.reject  rejects  C-1,deductible,-500,no

600 cents reached the batch, and -500 the rejects. The batch was NOT released.
END

# A share can be wrong at either end, and for either sign. They're listed in the input's order.
printf '%s\n' C-3,,100 C-1,,100 C-4,,100 C-2,,-100 > in
printf '%s\n' C-1,door,90 C-1,paint,60,no C-1,deductible,-50 C-2,fee,20 C-2,refund,-120,no \
  C-3,door,600,no C-3,deductible,-500 C-4,door,101 C-4,rounding,-1,no > items
expect_run 1
expect_output <<'END'
stage   in  cents  main  cents  reject  cents
split    4    200     9    200       0      0  balanced
review   9    200     5   -339       4    539  balanced

Every stage balances, but:
  wrong share: C-3 (100 cents) has -500 cents in the batch
  wrong share: C-4 (100 cents) has 101 cents in the batch
  wrong share: C-2 (-100 cents) has 20 cents in the batch

HELD: no batch was released. See night/report.txt
END

# Both ends are included, and negative items are allowed.
printf '%s\n' C-1,,100 C-2,,100 C-3,,-100 > in
printf '%s\n' C-1,door,50 C-1,deductible,-50 C-1,paint,100,no C-2,door,600 C-2,deductible,-500 \
  C-3,fee,-30 C-3,refund,-70,no > items
expect_run 0 --max-lines 7 --max-bytes 111  # The split's pipe is exactly at both limits.
expect_output <<'END'
stage   in  cents  main  cents  reject  cents
split    3    100     7    100       0      0  balanced
review   7    100     5     70       2     30  balanced

Everything balances. Released night/batch.csv
END

# Only 20 are printed, and the saved report has them all.
make_claims 23
awk -F, '{ print $1 ",door," $3 + 1; print $1 ",rounding,-1,no" }' in > items
expect_run 1
[ "$(grep -c 'wrong share' out)" = 20 ] || fail "expected 20 wrong shares"
expect_text out '  and 3 more, which the saved report lists'
[ "$(grep -c 'wrong share' night/report.txt)" = 23 ] || fail "the saved report leaves some out"
