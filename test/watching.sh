#!/bin/sh
# Watched fields, with real stages and both of their pipes.
set -eu
. "$(dirname "$0")/helpers.sh"

# Requoting, another ending and unwatched fields are free, and two stages may change the payee.
cat > pipeline.json <<'END'
{"watch": {"policy": 6, "payee": 4}, "stages": [
  {"name": "tidy", "run": "tr -d '\\r' | sed -f tidy.sed", "main_to": "bank"},
  {"name": "bank", "run": "sed 's/^C-3,,70,,/C-3,,70,Cy,/'", "may_change": ["payee"], "main_to": "split"},
  {"name": "split", "run": "sed -f split.sed", "may": ["split"], "main_to": "shop"},
  {"name": "shop", "run": "sed -f shop.sed", "may_change": ["payee", "policy"], "main_to": "batch"}
]}
END
printf '%s\n' 's/"Bob"/Bob/' s/,new,/,seen,/ 's/^C-4,,5$/C-4,,5,"",x,,y/' > tidy.sed
printf '%s\n' '/^C-1,/{' s/^C-1,,1000,/C-1,door,600,/p s/^C-1,door,600,/C-1,paint,400,/ '}' > split.sed
echo '/^C-1,paint,/s/"Smith, Ann"/"Lee, ""Paint"" Ltd"/' > shop.sed
printf 'C-1,,1000,"Smith, Ann",new,P-10\nC-2,,500,"Bob",new,P-20\r\nC-3,,70,,new,P-30\nC-4,,5\n' > in
expect_run 0
expect_output <<'END'
stage  in  cents  main  cents  reject  cents
tidy    4   1575     4   1575       0      0  balanced
bank    4   1575     4   1575       0      0  balanced
split   4   1575     5   1575       0      0  balanced
shop    5   1575     5   1575       0      0  balanced

Everything balances. Released night/batch.csv
END
cmp night/batch.csv - <<'END'
C-1,door,600,"Smith, Ann",seen,P-10
C-1,paint,400,"Lee, ""Paint"" Ltd",seen,P-10
C-2,,500,Bob,seen,P-20
C-3,,70,Cy,seen,P-30
C-4,,5,"",x,,y
END

expect_exit 0 "$PROGRAM" changes night
expect_output <<'END'
bank changed payee of C-3 (70 cents) from "" to "Cy"
shop changed payee of C-1 "paint" (400 cents) from "Smith, Ann" to "Lee, "Paint" Ltd"
2 allowed and 0 not allowed. The batch was released.
END

# One stage swaps two payees and changes a reject's, and a split leaves the fields off an item.
cat > pipeline.json <<'END'
{"watch": {"account": 5, "payee": 4}, "stages": [
  {"name": "check", "run": "cat > /dev/null; echo C-4,,40,DI,A-4,lapsed >&3; cat checked",
   "may": ["reject"], "may_change": ["account"], "main_to": "split"},
  {"name": "split", "run": "grep -v ^C-3,; cat items", "may": ["split"], "main_to": "order"},
  {"name": "order", "run": "LC_ALL=C sort", "main_to": "batch"}
]}
END
printf '%s\n' C-1,,100,Ann,A-1 C-2,,100,Bob,A-2 C-3,,300,Cy,A-3 C-4,,40,Di,A-4 > in
printf '%s\n' C-2,,100,Ann,A-2 C-1,,100,Bob,A-1 C-3,,300,Cy,A-9 > checked
printf '%s\n' C-3,paint,100 C-3,door,200,Cy,A-9 > items
expect_run 1
expect_output <<'END'
stage  in  cents  main  cents  reject  cents
check   4    540     3    500       1     40  UNBALANCED
split   3    500     4    500       0      0  UNBALANCED
order   4    500     4    500       0      0  balanced

check exited successfully:
  changed: payee of C-2 (100 cents) from "Bob" to "Ann"
  changed: payee of C-1 (100 cents) from "Ann" to "Bob"
  changed: payee of C-4 (40 cents) from "Di" to "DI"

split exited successfully:
  changed: payee of C-3 "paint" (100 cents) from "Cy" to ""
  changed: account of C-3 "paint" (100 cents) from "A-9" to ""

HELD: no batch was released. See night/report.txt
END

expect_exit 0 "$PROGRAM" journey night C-3
expect_output <<'END'
pipe        to     record
input       check  C-3,,300,Cy,A-3
check.main  split  C-3,,300,Cy,A-9
split.main  order  C-3,paint,100
split.main  order  C-3,door,200,Cy,A-9
order.main  batch  C-3,door,200,Cy,A-9
order.main  batch  C-3,paint,100

split exited successfully:
  changed: payee of C-3 "paint" (100 cents) from "Cy" to ""
  changed: account of C-3 "paint" (100 cents) from "A-9" to ""

300 cents reached the batch, and 0 the rejects. The batch was NOT released.
END

expect_exit 0 "$PROGRAM" changes night
expect_output <<'END'
check changed payee of C-2 (100 cents) from "Bob" to "Ann" (not allowed)
check changed payee of C-1 (100 cents) from "Ann" to "Bob" (not allowed)
check changed account of C-3 (300 cents) from "A-3" to "A-9"
check changed payee of C-4 (40 cents) from "Di" to "DI" (not allowed)
split changed payee of C-3 "paint" (100 cents) from "Cy" to "" (not allowed)
split changed account of C-3 "paint" (100 cents) from "A-9" to "" (not allowed)
1 allowed and 5 not allowed. The batch was NOT released.
END

# Values are compared byte for byte, whatever else is wrong, unless the claim arrived doubled.
cat > pipeline.json <<'END'
{"watch": {"payee": 4}, "stages": [
  {"name": "a", "run": "cat > /dev/null; cat a.csv", "main_to": "b"},
  {"name": "b", "run": "cat > /dev/null; cat b.csv", "main_to": "batch"}
]}
END
printf '%s\n' C-1,,100,Ann C-2,,200,Müller C-3,,300,Cy > in
printf 'C-1,,100,Ann\nC-1,,100,Eve\nC-2,,200,M\374ller\nC-3,,300,Cy\n' > a.csv
printf '%s\n' C-1,,100,Eve C-1,,100,Zed C-2,,200,Müller 'C-3,,301,Cy ' > b.csv
expect_run 1
expect_output <<'END'
stage  in  cents  main  cents  reject  cents
a       3    600     4    700       0      0  UNBALANCED
b       4    700     4    701       0      0  UNBALANCED

a exited successfully:
  doubled: an extra C-1 (100 cents) came out
  changed: payee of C-1 (100 cents) from "Ann" to "Eve"
  changed: payee of C-2 (200 cents) from "Müller" to "M\xfcller"

b exited successfully:
  altered: C-3 (300 cents) came out as 301 cents
  changed: payee of C-2 (200 cents) from "M\xfcller" to "Müller"
  changed: payee of C-3 (301 cents) from "Cy" to "Cy "

HELD: no batch was released. See night/report.txt
END

# A change is reported while an output is still open.
declare_pipeline --watch '"payee": 4' "$(stage a 'sed s/Ann/Bob/; sleep 8' batch)"
printf '%s\n' C-1,,100,Ann C-2,,200,Ann > in
expect_run 1 --max-lines 1
expect_output <<'END'
stage  in  cents  main  cents  reject  cents
a       2    300     1    100       0      0  UNFINISHED

a was stopped with an output still open:
  over the limit: its main pipe went past --max-lines 1
  unsettled: 1 claim had yet to come out in full
  changed: payee of C-1 (100 cents) from "Ann" to "Bob"

HELD: no batch was released. See night/report.txt
END

# A stage sorts the claims and leaves the payees behind. Only 20 changes are printed.
seq -w 1000 | awk '{ print "C" $1 ",,100,payee" $1 }' > in
scramble='cut -d, -f4 in > payees; cut -d, -f1-3 | sort -r | paste -d, - payees'
declare_pipeline --watch '"payee": 4' "$(stage a "$scramble" batch)"
expect_run 1
[ "$(grep -c changed: out)" = 20 ] || fail "expected 20 changes"
expect_text out '  and 980 more, which the saved report lists'
[ "$(grep -c changed: night/report.txt)" = 1000 ] || fail "the saved report leaves some out"
expect_exit 0 "$PROGRAM" changes night
[ "$(grep -c '(not allowed)$' out)" = 1000 ] || fail "the list leaves some out"
