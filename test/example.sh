#!/bin/sh
# The README's example, as it's written there.
set -eu
. "$(dirname "$0")/helpers.sh"
cp "$(dirname "$0")"/../example/* .

expect_exit 0 "$PROGRAM" run pipeline.json claims.csv --out monday
expect_output <<'END'
stage     in    cents  main    cents  reject    cents
validate   5  1620551     3   272550       2  1348001  balanced
review     2  1348001     1  1250001       1    98000  balanced
split      4  1522551     7  1522551       0        0  balanced
order      7  1522551     7  1522551       0        0  balanced

Everything balances. Released monday/batch.csv
END
cat > expected <<'END'
C-1001,windshield,45000,Ann Smith
C-1002,mirror,45000,Bob Tran
C-1003,hood,416667,Main Street Auto
C-1003,paint,416667,Main Street Auto
C-1003,radiator,416667,Main Street Auto
C-1004,paint,91275,Dana Ruiz
C-1004,rear bumper,91275,Dana Ruiz
END
expect_same_lines expected monday/batch.csv
expect_text monday/rejects.csv 'C-1005,,98000,Eve Lund,lapsed,door;mirror,policy not active'

expect_exit 0 "$PROGRAM" journey monday C-1003
expect_output <<'END'
pipe             to        record
input            validate  C-1003,,1250001,Cy Okafor,active,hood;radiator;paint
validate.reject  review    C-1003,,1250001,Cy Okafor,active,hood;radiator;paint,large
review.main      split     C-1003,,1250001,Main Street Auto,active,hood;radiator;paint,large,approved
split.main       order     C-1003,hood,416667,Main Street Auto
split.main       order     C-1003,radiator,416667,Main Street Auto
split.main       order     C-1003,paint,416667,Main Street Auto
order.main       batch     C-1003,hood,416667,Main Street Auto
order.main       batch     C-1003,paint,416667,Main Street Auto
order.main       batch     C-1003,radiator,416667,Main Street Auto

1250001 cents reached the batch, and 0 the rejects. The batch was released.
END

expect_exit 0 "$PROGRAM" changes monday
expect_output <<'END'
review changed payee of C-1003 (1250001 cents) from "Cy Okafor" to "Main Street Auto"
1 allowed and 0 not allowed. The batch was released.
END

# validate would add a reason to an empty line, and be blamed for it.
{ cat claims.csv; echo; } > spaced.csv
expect_exit 0 "$PROGRAM" run pipeline.json spaced.csv --out spaced
cmp monday/batch.csv spaced/batch.csv

sed 's/"sort"/"sort -u -t, -k2,2"/' pipeline.json > faulty.json
expect_exit 1 "$PROGRAM" run faulty.json claims.csv --out tuesday
expect_output <<'END'
stage     in    cents  main    cents  reject    cents
validate   5  1620551     3   272550       2  1348001  balanced
review     2  1348001     1  1250001       1    98000  balanced
split      4  1522551     7  1522551       0        0  balanced
order      7  1522551     6  1105884       0        0  UNBALANCED

order exited successfully:
  missing: C-1003 "paint" (416667 cents) went in and never came out

HELD: no batch was released. See tuesday/report.txt
END
[ ! -e tuesday/batch.csv ] || fail "a batch was released"

expect_exit 0 "$PROGRAM" journey tuesday C-1003
expect_text out 'validate.reject  review'
expect_text out '833334 cents reached the batch, and 0 the rejects. The batch was NOT released.'
