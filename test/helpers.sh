# What the scripts share. Each of them runs the built program, $PROGRAM, in an empty folder.

fail() {
  echo "$*"
  cat out err
  exit 1
}

# Runs a command, saves what it prints in the files out and err, and checks its exit code.
expect_exit() {
  expected_code=$1
  shift
  code=0
  "$@" > out 2> err || code=$?
  [ "$code" = "$expected_code" ] || fail "$*: expected exit code $expected_code, but got $code"
}

expect_text() { grep -qF -- "$2" "$1" || fail "expected '$2' in $1"; }
expect_no_text() { ! grep -qF -- "$2" "$1" || fail "didn't expect '$2' in $1"; }

# Checks that the last command printed exactly what's on standard input.
expect_output() {
  cat > expected
  cmp -s expected out || fail "$(diff expected out)"
}

# Writes this many claims to the file in. Claim n is for 100 * n cents.
make_claims() { seq "$1" | awk '{ print "C" $1 ",," $1 "00,hail" }' > in; }

# Prints a stage's JSON, from its name, its command and where its main pipe leads. Any further
# arguments are its other fields, as in may=reject,comment may_change=payee reject_to=review.
stage() {
  escaped=$(printf '%s' "$2" | sed -z 's/[\\"]/\\&/g; s/\n/\\n/g')
  printf '{"name": "%s", "run": "%s", "main_to": "%s"' "$1" "$escaped" "$3"
  shift 3
  for field in "$@"; do
    value="\"${field#*=}\""
    case $field in may*) value="[$(echo "$value" | sed 's/,/", "/g')]" ;; esac
    printf ', "%s": %s' "${field%%=*}" "$value"
  done
  printf '}'
}

# Writes pipeline.json, with these stages. Before them can come, for example, --watch '"payee": 4'.
declare_pipeline() {
  watch=''
  if [ "$1" = --watch ]; then
    watch="\"watch\": {$2}, "
    shift 2
  fi
  (IFS=,; printf '{%s"stages": [%s]}\n' "$watch" "$*") > pipeline.json
}

# Declares just the stage a, with this command and any other fields.
declare_stage() {
  stage_command=$1
  shift
  declare_pipeline "$(stage a "$stage_command" batch "$@")"
}

# Declares a pipeline that branches and joins again, with these three commands.
declare_branching() {
  declare_pipeline \
    "$(stage validate "$1" split may=reject reject_to=review)" \
    "$(stage review "$2" split may=reject)" \
    "$(stage split "$3" batch may=split)"
}

# Stages that behave: one rejects every second line, and one splits each claim in two.
halve='awk "NR % 2 { print; next } { print > \"/dev/fd/3\" }"'
itemize='awk -F, "{ print \$1 \",parts,\" \$3 - 30; print \$1 \",labor,30\" }"'

# Runs the declared stages on the file in, into the folder night. Checks the exit code, and that
# there's a batch only if it's 0. Further arguments are options.
expect_run() {
  rm -rf night
  run_code=$1
  shift
  expect_exit "$run_code" timeout 100 "$PROGRAM" run pipeline.json in --out night "$@"
  if [ "$run_code" = 0 ]; then
    [ -f night/batch.csv ] || fail "there's no batch"
  else
    [ ! -e night/batch.csv ] || fail "a batch was released"
  fi
}

# Checks that two files have the same lines, in any order.
expect_same_lines() {
  [ "$(sort "$1" | cksum)" = "$(sort "$2" | cksum)" ] || fail "$1 and $2 have different lines"
}

# Waits up to 20 seconds for a command to succeed.
await() {
  for _ in $(seq 200); do
    if "$@"; then return; fi
    sleep 0.1
  done
  fail "gave up waiting for: $*"
}

# A zombie counts as gone, since not every machine has a process that reaps orphans.
is_gone() { ! grep -qs '^State:.[^Z]' "/proc/$(cat "$1")/status"; }
