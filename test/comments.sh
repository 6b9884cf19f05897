#!/bin/sh
# Comments, with real stages and both of their pipes.
set -eu
. "$(dirname "$0")/helpers.sh"

printf 'C-1,,100,Ann\nC-2,,50,Bob\n' > in
echo '/^#/ { exit 9 } { print }' > strict.awk

# A banner, and a closing count with no newline. The next stage would fail if it got either.
cat > pipeline.json <<'END'
{"watch": {"payee": 4}, "stages": [
  {"name": "rate", "run": "echo '# rates v7'; cat; printf '# 2 claims, 150 cents'",
   "may": ["comment"], "main_to": "pay"},
  {"name": "pay", "run": "awk -f strict.awk", "main_to": "batch"}
]}
END
expect_run 0
expect_output <<'END'
stage  in  cents  main  cents  reject  cents
rate    2    150     2    150       0      0  balanced
pay     2    150     2    150       0      0  balanced

Everything balances. Released night/batch.csv
END
expect_exit 0 "$PROGRAM" journey night C-2
expect_output <<'END'
pipe       to     record
input      rate   C-2,,50,Bob
rate.main  pay    C-2,,50,Bob
pay.main   batch  C-2,,50,Bob

50 cents reached the batch, and 0 the rejects. The batch was released.
END

# Free text in both pipes, even from a stage that may not reject.
cat > pipeline.json <<'END'
{"stages": [
  {"name": "check", "run": "cat > /dev/null; cat main.txt; cat reject.txt >&3",
   "may": ["reject", "comment"], "main_to": "pay", "reject_to": "review"},
  {"name": "review", "run": "awk -f strict.awk", "main_to": "pay"},
  {"name": "pay", "run": "cat; echo '# paid'; echo '# none rejected' >&3",
   "may": ["comment"], "main_to": "batch"}
]}
END
printf '#\r\nC-1,,100,Ann #1\n# a 5" dent,on,the,"door\n' > main.txt
printf '## for review\nC-2,,50,Bob\n' > reject.txt
expect_run 0
expect_output <<'END'
stage   in  cents  main  cents  reject  cents
check    2    150     1    100       1     50  balanced
review   1     50     1     50       0      0  balanced
pay      2    150     2    150       0      0  balanced

Everything balances. Released night/batch.csv
END
cmp night/rejects.csv /dev/null

# So that batch can be another run's input.
declare_stage cat
expect_exit 0 "$PROGRAM" run pipeline.json night/batch.csv --out again
expect_output <<'END'
stage  in  cents  main  cents  reject  cents
a       2    150     2    150       0      0  balanced

Everything balances. Released again/batch.csv
END

# The copies have every byte, and the batch and the rejects have every byte but the comments'.
printf '# M\374ller\000\n\r\nC-1,,100,M\374ller\r\n#\n\n' > main.txt
printf '#C-2,,50\r\nC-2,,50,#\r\n# \377\n' > reject.txt
declare_stage 'cat main.txt; cat reject.txt >&3' may=comment,reject
expect_run 0
cmp main.txt night/pipes/a.main.csv
cmp reject.txt night/pipes/a.reject.csv
printf '\r\nC-1,,100,M\374ller\r\n\n' | cmp night/batch.csv -
printf 'C-2,,50,#\r\n' | cmp night/rejects.csv -
expect_exit 2 "$PROGRAM" journey night '#C-2'

# A claim that's commented out is missing, and a space before the # makes an unreadable line.
declare_stage "sed 's/^C-2/# C-2/'; echo ' # done'" may=comment
expect_run 1
expect_output <<'END'
stage  in  cents  main  cents  reject  cents
a       2    150     1    100       0      0  UNBALANCED

a exited successfully:
  missing: C-2 (50 cents) went in and never came out
  unreadable: " # done" in its main pipe: expected CLAIM,ITEM,CENTS

HELD: no batch was released. See night/report.txt
END

# A stage without permission is blamed, though its line is a comment at the next.
declare_rating() {
  declare_pipeline \
    "$(stage rate "$1" tidy)" \
    "$(stage tidy cat pay may=comment)" \
    "$(stage pay 'awk -f strict.awk' batch)"
}
declare_rating "echo '# rates v7'; cat"
expect_run 1
expect_output <<'END'
stage  in  cents  main  cents  reject  cents
rate    2    150     2    150       0      0  UNBALANCED
tidy    2    150     2    150       0      0  balanced
pay     2    150     2    150       0      0  balanced

rate exited successfully:
  unreadable: "# rates v7" in its main pipe: expected CLAIM,ITEM,CENTS

HELD: no batch was released. See night/report.txt
END
expect_text night/pipes/tidy.main.csv '# rates v7'

# So it is if that line spells a record, which the next stage doesn't answer for.
declare_rating "cat; echo '#total,,150'"
expect_run 1
expect_output <<'END'
stage  in  cents  main  cents  reject  cents
rate    2    150     3    300       0      0  UNBALANCED
tidy    2    150     2    150       0      0  balanced
pay     2    150     2    150       0      0  balanced

rate exited successfully:
  invented: #total (150 cents) came out and never went in

HELD: no batch was released. See night/report.txt
END

# Nor is it excused because an earlier stage wrote the same line as a comment.
declare_pipeline \
  "$(stage validate "echo '# v7'; cat" split may=reject,comment reject_to=review)" \
  "$(stage review cat split may=reject)" \
  "$(stage split "echo '# v7'; cat" batch may=split)"
expect_run 1
[ "$(grep UNBALANCED out | cut -d ' ' -f 1)" = split ] || fail "expected just split to be blamed"

# A command that comments and fails still holds the batch.
declare_stage "cat; echo '# 2 claims checked'; exit 4" may=comment
expect_run 1
expect_text out 'a exited with code 4.'

# Comments count against the limits.
declare_stage "cat; yes '# busy'" may=comment
expect_run 1 --max-lines 5
expect_output <<'END'
stage  in  cents  main  cents  reject  cents
a       2    150     2    150       0      0  UNFINISHED

a was stopped with an output still open:
  over the limit: its main pipe went past --max-lines 5

HELD: no batch was released. See night/report.txt
END

# The longest comment that the default limits allow, after the input's 25 bytes.
declare_stage "cat; printf '#'; head -c 499999974 /dev/zero" may=comment
expect_run 0
cmp in night/batch.csv

# The input has no comments.
echo '# end of night' >> in
declare_stage cat may=comment
expect_run 2
expect_text err 'line 3'

# A claim's record is no comment, though its number begins with #. Other lines about it still are.
printf '#1001,,100\nC-2,,50\n' > in
cat > split.awk <<'END'
$1 == "#1001" { print $1 ",door,60"; print $1 ",hood,40"; next }
/^#/ { exit 9 }
{ print }
END
cat > pipeline.json <<'END'
{"stages": [
  {"name": "rate", "run": "echo '# rates v7'; cat; echo '#1001, checked'; echo '#total,2,150'",
   "may": ["comment"], "main_to": "split"},
  {"name": "split", "run": "awk -F, -f split.awk", "may": ["split", "comment"], "main_to": "batch"}
]}
END
expect_run 0
expect_output <<'END'
stage  in  cents  main  cents  reject  cents
rate    2    150     2    150       0      0  balanced
split   2    150     3    150       0      0  balanced

Everything balances. Released night/batch.csv
END
expect_exit 0 "$PROGRAM" journey night '#1001'
expect_output <<'END'
pipe        to     record
input       rate   #1001,,100
rate.main   split  #1001,,100
split.main  batch  #1001,door,60
split.main  batch  #1001,hood,40

100 cents reached the batch, and 0 the rejects. The batch was released.
END

# So it can be doubled, or rejected.
declare_stage "sed '/^#1001,/p'" may=comment
expect_run 1
expect_output <<'END'
stage  in  cents  main  cents  reject  cents
a       2    150     3    250       0      0  UNBALANCED

a exited successfully:
  doubled: an extra #1001 (100 cents) came out

HELD: no batch was released. See night/report.txt
END
declare_stage 'cat >&3' may=comment,reject
expect_run 0
cmp in night/rejects.csv

# Four pipes carry a comment for each of many claims, and two stages write to a third at once.
make_claims 200000
remark='awk "{ print; print \"#\" \$0; print \"#\" \$0 > \"/dev/fd/3\" }"'
divide='sed -n "h; s/^/#/p; w /dev/fd/3
g; 1~2p; 2~2w /dev/fd/3"'
declare_pipeline \
  "$(stage validate "$divide" split may=reject,comment reject_to=review)" \
  "$(stage review "$remark" split may=reject,comment)" \
  "$(stage split 'awk -f strict.awk' batch may=split)"
expect_run 0
expect_same_lines in night/batch.csv
cmp night/rejects.csv /dev/null
[ "$(cat night/pipes/* | grep -c '^#')" = 600000 ] || fail "the copies have lost comments"
