#!/bin/sh
# A million claims with a watched field, and one claim that's split into a great many items.
set -eu
. "$(dirname "$0")/helpers.sh"

# Every second claim changes with permission, and one item without.
make_claims 1000000
carry='awk -F, "{ print \$1 \",parts,\" \$3 - 30 \",\" \$4; print \$1 \",labor,30,\" \$4 }"'
declare_pipeline --watch '"cause": 4, "unused": 9223372036854775807' \
  "$(stage validate "$halve" split may=reject reject_to=review)" \
  "$(stage review 'sed s/hail/ice/' split may=reject may_change=cause)" \
  "$(stage split "$carry | sort -r | sed /^C777777,labor/s/hail/wind/" batch may=split)"
expect_run 1
expect_text out 'changed: cause of C777777 "labor" (30 cents) from "hail" to "wind"'
[ "$(grep -c '^  ' out)" = 1 ] || fail "other problems were reported"

expect_exit 0 "$PROGRAM" changes night
mv out list
tail -n 2 list > out
expect_output <<'END'
split changed cause of C777777 "labor" (30 cents) from "hail" to "wind" (not allowed)
500000 allowed and 1 not allowed. The batch was NOT released.
END
[ "$(sort -u list | wc -l)" = 500002 ] || fail "the list has the wrong number of lines"

# A source's long line is read once, and an item's source isn't searched for among the others.
printf 'C1,,200000,%01000000d,Ann\n' 0 > in
seq 200000 | sed 's/.*/C1,item&,1,,Ann/' > items
cat > pipeline.json <<'END'
{"watch": {"payee": 5}, "stages": [
  {"name": "split", "run": "cat items", "may": ["split"], "main_to": "order"},
  {"name": "order", "run": "sort -r", "main_to": "batch"}
]}
END
expect_run 0
