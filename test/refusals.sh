#!/bin/sh
# What's refused before any stage starts, on a real file system.
set -eu
. "$(dirname "$0")/helpers.sh"

make_claims 1
declare_stage 'touch started; cat'

# Whatever is there that isn't a folder, a run's folder can't be it, a link to it or a name below it.
echo 'a file' > file
mkfifo fifo
ln -s /dev/null device
for taken in file fifo device; do
  ln -s "$taken" "link-to-$taken"
  for folder in "$taken" "$taken/" "link-to-$taken" "$taken/night" "$taken/2027/night"; do
    expect_exit 2 timeout 100 "$PROGRAM" run pipeline.json in --out "$folder"
    expect_text err "$taken"
    [ ! -s out ] && [ ! -e started ] || fail "$folder: the run began"
    expect_exit 2 timeout 100 "$PROGRAM" journey "$folder" C1
  done
done
[ "$(cat file)" = 'a file' ] || fail "the file was changed"
