#!/bin/sh
# A million claims, of which one is lost and another doubled, with no change to any count or total.
set -eu
. "$(dirname "$0")/helpers.sh"

make_claims 1000000
declare_branching "$halve" "$halve" "$itemize | sort -r"
expect_run 0
[ "$(wc -l < night/batch.csv)" = 1500000 ] || fail "the batch has the wrong number of lines"

declare_branching "$halve" "$halve" "$itemize | sed s/^C777777,labor/C5,labor/"
expect_run 1
expect_text out 'doubled: an extra C5 "labor" (30 cents) came out'
expect_text out 'bad split: the items of C777777 add up to 77777670 cents, not 77777700'
[ "$(grep -c '^  ' out)" = 2 ] || fail "other problems were reported"

expect_exit 0 "$PROGRAM" journey night C777777
expect_text out 'bad split'

# Every claim's number begins with #, and each is followed by an empty line and by a comment.
sed -i 's/^/#/; G' in
declare_stage "sed 'p; s/,/ checked,/'" may=comment
expect_run 0
grep . in | cmp - night/batch.csv

# A million wide lines are made unreadable, and passed on.
seq 1000000 | sed "s/.*/C&,,45000,Ann Smith$(printf '%70s' '' | tr ' ' ,)/" > in
declare_branching 'sed s/,,45000,/,,450.00,/' cat cat
expect_run 1
[ "$(grep UNBALANCED out | cut -d ' ' -f 1)" = validate ] || fail "expected just validate to be blamed"
