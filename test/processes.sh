#!/bin/sh
# However a stage starts a process, a run that's cut short stops it. It has time to clean up, is
# killed if it won't go, and never sees the end of an input that isn't complete.
set -eu
. "$(dirname "$0")/helpers.sh"

cat > worker.sh <<'END'
trap "$ON_TERM" TERM
echo $$ > worker
while read -r _; do :; done
touch saw-end
END

# Runs a stage's line in a folder of its own, with this trap in its worker, and then stops the run.
try_stopping() {
  mkdir "$1"
  cd "$1"
  make_claims 3
  cat > pipeline.json <<END
{"stages": [
  {"name": "a", "run": "cat; exec sleep 120", "main_to": "b"},
  {"name": "b", "run": "echo \$\$ > shell; $2", "main_to": "batch"}
]}
END
  ON_TERM=$3 "$PROGRAM" run pipeline.json in --out night > out 2> err &
  watcher=$!
  await test -s worker
  case $2 in *'&') await is_gone shell ;; esac
  kill "$watcher"
  wait "$watcher" 2> /dev/null || true

  is_gone worker || fail "$2: it's still running"
  [ ! -e saw-end ] || fail "$2: it saw the end of its input"
  [ -z "$3" ] || [ -e cleaned ] || fail "$2: it had no time to clean up"
  expect_text night/report.txt 'with an output still open'
}

tries='' count=0
for prefix in '' 'timeout 120' setsid; do
  worker="$prefix sh ../worker.sh"
  for line in "$worker" "$worker | cat" "exec 4<&0; $worker <&4 &"; do
    for on_term in '' 'trap "" TERM; sleep 0.3; touch cleaned; exit 1'; do
      count=$((count + 1))
      try_stopping "$count" "$line" "$on_term" &
      tries="$tries $!"
    done
  done
done

failures=0
for try in $tries; do wait "$try" || failures=$((failures + 1)); done
[ "$failures" = 0 ]
