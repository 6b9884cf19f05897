#!/bin/sh
# What's refused before any stage starts, on a real file system.
set -eu
. "$(dirname "$0")/helpers.sh"

make_claims 1
declare_stage 'touch started; cat'

# Whatever is there that isn't a folder, a run's folder can't be it, a link to it or a name below it.
echo 'a file' > file
mkfifo fifo
ln -s /dev/null device
for taken in file fifo device; do
  ln -s "$taken" "link-to-$taken"
  for folder in "$taken" "$taken/" "link-to-$taken" "$taken/night" "$taken/2027/night"; do
    expect_exit 2 timeout 100 "$PROGRAM" run pipeline.json in --out "$folder"
    expect_text err "$taken"
    [ ! -s out ] && [ ! -e started ] || fail "$folder: the run began"
    expect_exit 2 timeout 100 "$PROGRAM" journey "$folder" C1
  done
done
[ "$(cat file)" = 'a file' ] || fail "the file was changed"

# Whatever a name's length, the run either saves every file that's named after it, or never begins.
for length in $(seq 300); do
  rm -f started
  declare_pipeline "$(stage "$(printf "%0${length}d" 0)" 'touch started; cat' batch)"
  if [ "$length" -le 200 ]; then
    expect_run 0
    expect_exit 0 "$PROGRAM" journey night C1
  else
    expect_run 2
    [ ! -e started ] && [ ! -e night ] || fail "a run began with a name of $length characters"
  fi
done
