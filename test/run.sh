#!/bin/sh
# Tests the built program, $PROGRAM, with real processes. It runs in an empty folder.
set -eu

# Each attempt leads its own process group, in its own folder.
mkdir -p 'big disk/a shot'
ln -s 'big disk/a shot' shot
echo scene > scene
"$PROGRAM" --shot shot/ --frames 9-11 --name f.## --slots 2 --render '
  set -e
  test "$(cut -d " " -f 5 /proc/$$/stat)" = $$
  test -z "$(ls -A)"
  test "$OUTPUT" = "$PWD/$(printf f.%02d "$FRAME")"
  mktemp
  cp "$LAUNCH_DIR/scene" "$OUTPUT"'
test "$(ls -A shot/ | xargs)" = 'f.09 f.10 f.11'
cmp scene shot/f.10
test ! -e 'big disk/a shot.racer/scratch'

# A helper that has to be killed may have been writing, so only a check can accept the output.
render='echo pixels > "$OUTPUT"; setsid sleep 60 & echo $! > "$LAUNCH_DIR/helper"'
"$PROGRAM" --shot helped --frames 1 --name f# --slots 1 --retries 0 --render "$render" && exit 1
test ! -e helped/f1
"$PROGRAM" --shot helped --frames 1 --name f# --slots 1 --render "$render" \
  --check 'test ! -e "/proc/$(cat "$LAUNCH_DIR/helper")" && grep -q pixels "$OUTPUT"'
test -e helped/f1

# A renderer that saves what it has and exits with 0 when it's stopped hasn't finished its frame.
"$PROGRAM" --shot stopped --frames 1 --name f# --slots 1 --retries 0 --patience 1s --hang-limit 1s \
  --render 'echo half > "$OUTPUT"; trap "exit 0" TERM; sleep 100 & wait' 2> stopped.log && exit 1
grep -q 'used no processor time' stopped.log
test ! -e stopped/f1

# The report quotes a colored error.
"$PROGRAM" --shot colored --frames 1 --name f# --slots 1 --retries 0 \
  --render "printf '\033[31mERROR: no license\033[0m\n\033[0m\n'; exit 1" > colored.txt && exit 1
grep -q 'last said: ERROR: no license$' colored.txt
