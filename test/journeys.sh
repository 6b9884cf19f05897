#!/bin/sh
# What a journey says of a split's total, and of the release once others have been at the folder.
set -eu
. "$(dirname "$0")/helpers.sh"

expect_ending() {
  expect_exit 0 "$PROGRAM" journey night C-2
  cat > expected <<END
pipe    to     record
input   a      C-2,,200
a.main  batch  C-2,,200

200 cents reached the batch, and 0 the rejects. $1
END
  cmp -s expected out || fail "expected the journey to end with '$1'"
}

printf 'C-1,,100\nC-2,,200\n' > in

# The payment job collects the batch.
declare_stage cat
expect_run 0
mv night/batch.csv paid.csv
rm night/rejects.csv
expect_ending 'The batch was released.'

# A held run is corrected by hand.
declare_stage 'sed 1d'
expect_run 1
cp in night/batch.csv
expect_ending 'The batch was NOT released.'

# The run balances, but something is in the way of its batch, which is then put there by hand.
rm -r night
declare_stage 'mkdir night/batch.csv; cat'
expect_exit 3 "$PROGRAM" run pipeline.json in --out night
rmdir night/batch.csv
cp in night/batch.csv
expect_ending 'The batch was NOT released.'

# The report and the journey both say what a split's total leaves out.
echo C-1,,90000 > in
printf 'C-1,paint,30000\nC-1,hood,30000\nC-1,paint,30000\n' > items
declare_stage 'cat items' may=split
total='  bad split: the items of C-1 add up to 60000 cents without the extras, not 90000'
expect_run 1
expect_text out '  doubled: an extra C-1 "paint" (30000 cents) came out'
expect_text out "$total"
expect_exit 0 "$PROGRAM" journey night C-1
expect_text out "$total"
expect_text out '90000 cents reached the batch, and 0 the rejects. The batch was NOT released.'

declare_stage 'head -n 2 items' may=split
expect_run 1
expect_text out '  bad split: the items of C-1 add up to 60000 cents, not 90000'

# The link to the current night's folder moves on while a slow run is still going.
mkdir monday tuesday
ln -s monday current
printf 'C-1,,100\nC-2,,200\n' > in
declare_stage cat
mv pipeline.json quick.json
declare_stage 'ln -sfn tuesday current; "$PROGRAM" run quick.json in --out current >&2; sed 1d'
expect_exit 3 "$PROGRAM" run pipeline.json in --out current
expect_text err 'current was moved, removed or emptied, so this run saved nothing'
expect_exit 0 "$PROGRAM" journey current C-1
expect_text out '100 cents reached the batch, and 0 the rejects. The batch was released.'

# Bytes that can't be shown are spelled out in the report and the journey, and nowhere else.
printf 'C-1,,100,Müller\ta\\xfc\342\200\217\n' > in
printf 'C-1,,100,M\374ller\nC-1,,1\t00\n' > items
declare_stage 'cat items'
expect_run 1
expect_output <<'END'
stage  in  cents  main  cents  reject  cents
a       1    100     1    100       0      0  UNBALANCED

a exited successfully:
  unreadable: "C-1,,1\x0900" in its main pipe: an amount has to be a whole number of cents that fits in 64 bits

HELD: no batch was released. See night/report.txt
END
expect_exit 0 "$PROGRAM" journey night C-1
expect_output <<'END'
pipe    to     record
input   a      C-1,,100,Müller\x09a\\xfc\xe2\x80\x8f
a.main  batch  C-1,,100,M\xfcller
a.main  batch  C-1,,1\x0900

a exited successfully:
  unreadable: "C-1,,1\x0900" in its main pipe: an amount has to be a whole number of cents that fits in 64 bits

100 cents reached the batch, and 0 the rejects. The batch was NOT released.
END
cmp items night/pipes/a.main.csv

printf 'C-1,,100,M\374ller\t\\\nC-2,,200,M\366ller\t\\\n' > in
declare_stage 'head -n 1 in; tail -n 1 in >&3' may=reject
expect_run 0
cat night/batch.csv night/rejects.csv | cmp - in
