#!/bin/sh
# Tests the built program, $PROGRAM, with real processes. It runs in an empty folder.
set -eu
. "$(dirname "$0")/helpers.sh"

# Each attempt leads its own process group, in its own folder.
mkdir -p 'big disk/a shot'
ln -s 'big disk/a shot' shot
echo scene > scene
expect_run 0 --shot shot/ --frames 9-11 --name f.## --slots 2 --render '
  set -e
  test "$(cut -d " " -f 5 /proc/$$/stat)" = $$
  test -z "$(ls -A)"
  test "$OUTPUT" = "$PWD/$(printf f.%02d "$FRAME")"
  mktemp
  cp "$LAUNCH_DIR/scene" "$OUTPUT"'
test "$(ls -A shot/ | xargs)" = 'f.09 f.10 f.11'
cmp scene shot/f.10
test ! -e 'big disk/a shot.racer/scratch'

# A helper that has to be killed may have been writing, so only a check can accept the output.
render='echo pixels > "$OUTPUT"; setsid sleep 60 & echo $! > "$LAUNCH_DIR/helper"'
expect_run 1 --shot helped --frames 1 --name f# --slots 1 --retries 0 --render "$render"
test ! -e helped/f1
expect_run 0 --shot helped --frames 1 --name f# --slots 1 --render "$render" \
  --check 'test ! -e "/proc/$(cat "$LAUNCH_DIR/helper")" && grep -q pixels "$OUTPUT"'
test -e helped/f1

# A renderer that saves what it has and exits with 0 when it's stopped hasn't finished its frame.
expect_run 1 --shot stopped --frames 1 --name f# --slots 1 --retries 0 --patience 1s \
  --hang-limit 1s --render 'echo half > "$OUTPUT"; trap "exit 0" TERM; sleep 100 & wait'
grep -q 'used no processor time' log
test ! -e stopped/f1

# The report quotes a colored error.
expect_run 1 --shot colored --frames 1 --name f# --slots 1 --retries 0 \
  --render "printf '\033[31mERROR: no license\033[0m\n\033[0m\n'; exit 1"
grep -q 'last said: ERROR: no license$' report
