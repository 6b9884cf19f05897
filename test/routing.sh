#!/bin/sh
# Every way to connect three stages, with real pipes. What each stage really read, the files that
# are released and each claim's journey are compared with a walk along the declaration.
set -eu
. "$(dirname "$0")/helpers.sh"

# Stage a rejects the claims whose first digit is 1, b goes by the second, and c by the third. Each
# adds its name to the line, so that a claim looks different in every pipe.
claims='000 001 010 011 100 101 110 111'
for claim in $claims; do echo "$claim,,7,input"; done > in
cat > stage.sh <<'END'
tee "read-$1" | awk -v name="$1" -v digit="$2" '
  substr($0, digit, 1) == 1 { print $0 "-" name > "/dev/fd/3"; next }
  { print $0 "-" name }'
END

# Writes what a claim's journey has to show, and adds its lines to what each place has to get.
walk() {
  pipe=input place=a line="$1,,7,input"
  while true; do
    echo "$pipe $place $line"
    echo "$line" >> "expected-$place"
    line="$line-$place"
    case "$place:$1" in
      a:0??) pipe=a.main place=$a_main ;;
      a:1??) pipe=a.reject place=$a_reject ;;
      b:?0?) pipe=b.main place=$b_main ;;
      b:?1?) pipe=b.reject place=$b_reject ;;
      c:??0) pipe=c.main place=$c_main ;;
      c:??1) pipe=c.reject place=rejects ;;
      batch:*) printf '\n7 cents reached the batch, and 0 the rejects.'; return ;;
      rejects:*) printf '\n0 cents reached the batch, and 7 the rejects.'; return ;;
    esac
  done
}

is_reached() {
  case " $a_main $a_reject $b_main $b_reject $c_main " in *" $1 "*) ;; *) return 1 ;; esac
}

try_pipeline() {
  declare_pipeline \
    "$(stage a 'sh stage.sh a 1' "$a_main" may=reject reject_to="$a_reject")" \
    "$(stage b 'sh stage.sh b 2' "$b_main" may=reject reject_to="$b_reject")" \
    "$(stage c 'sh stage.sh c 3' "$c_main" may=reject reject_to=rejects)"
  if ! { is_reached b && is_reached c && is_reached batch; }; then
    expect_run 2
    return
  fi

  expect_run 0
  released=$((released + 1))
  for place in a b c batch rejects; do : > "expected-$place"; done
  for claim in $claims; do
    { echo 'pipe to record'; walk "$claim"; echo ' The batch was released.'; } > expected
    expect_exit 0 "$PROGRAM" journey night "$claim"
    tr -s ' ' < out | cmp -s - expected || fail "$(cat pipeline.json expected)"
  done

  for stage in a b c; do expect_same_lines "expected-$stage" "read-$stage"; done
  for file in batch rejects; do expect_same_lines "expected-$file" "night/$file.csv"; done
}

released=0
for a_main in b c batch rejects; do for a_reject in b c rejects; do
  for b_main in c batch rejects; do for b_reject in c rejects; do
    for c_main in batch rejects; do try_pipeline; done
  done; done
done; done
# Of the 144, these have a pipe into each of b, c and the batch.
[ "$released" = 39 ] || fail "$released pipelines were accepted"
