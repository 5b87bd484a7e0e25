#!/bin/sh
# Looks at where the built program, $PROGRAM, runs an attempt, and at the ways that one can fail.
# It runs in an empty folder.
set -eu
. "$(dirname "$0")/helpers.sh"

# Each attempt leads its own process group, in its own folder.
mkdir -p 'big disk/a shot'
ln -s 'big disk/a shot' shot
echo scene > scene
expect_run 0 --shot shot/ --frames 9-11 --name f.## --slots 2 --render '
  set -e
  test "$(cut -d " " -f 5 /proc/$$/stat)" = $$
  test -z "$(ls -A)"
  test "$OUTPUT" = "$PWD/$(printf f.%02d "$FRAME")"
  mktemp
  cp "$LAUNCH_DIR/scene" "$OUTPUT"'
test "$(ls -A shot/ | xargs)" = 'f.09 f.10 f.11'
cmp scene shot/f.10
test ! -e 'big disk/a shot.racer/scratch'

# A helper that has to be killed may have been writing, so only a check can accept the output.
render='echo pixels > "$OUTPUT"; setsid sleep 60 & echo $! > "$LAUNCH_DIR/helper"'
expect_run 1 --shot helped --frames 1 --name f# --slots 1 --retries 0 --render "$render"
test ! -e helped/f1
expect_run 0 --shot helped --frames 1 --name f# --slots 1 --render "$render" \
  --check 'test ! -e "/proc/$(cat "$LAUNCH_DIR/helper")" && grep -q pixels "$OUTPUT"'
test -e helped/f1

# A renderer that saves what it has and exits with 0 when it's stopped hasn't finished its frame.
expect_run 1 --shot stopped --frames 1 --name f# --slots 1 --retries 0 --patience 1s \
  --hang-limit 1s --render 'echo half > "$OUTPUT"; trap "exit 0" TERM; sleep 100 & wait'
grep -q 'used no processor time' log
test ! -e stopped/f1

# The report quotes a colored error.
expect_run 1 --shot colored --frames 1 --name f# --slots 1 --retries 0 \
  --render "printf '\033[31mERROR: no license\033[0m\n\033[0m\n'; exit 1"
grep -q 'last said: ERROR: no license$' report

common_options='--shot shot --frames=1-1 --name f.##.x --slots 1 --retry-delay 0s'

expect_no_frame() { test -z "$(ls -A shot)"; }

# A render that spins is stopped at the timeout, and its retry is kept.
begin_case timeout
expect_run 0 --retries 1 --timeout 1s \
  --render 'if [ $ROUND = 1 ]; then while :; do :; done; fi; echo ok > "$OUTPUT"'
grep -q -e --timeout log

# The outcome names the hang limit, which works even when the patience is longer.
begin_case hang
expect_run 1 --retries 0 --hang-limit 1s \
  --render 'echo half > "$OUTPUT"; trap "exit 0" TERM; sleep 30 & wait'
grep -q -e --hang-limit log
expect_no_frame

# With no check, the outcome blames a helper that had to be killed.
begin_case helpers
expect_run 1 --retries 0 --render 'echo half > "$OUTPUT"; setsid sleep 30 &'
grep -q helpers log
expect_no_frame

# A missing output, an empty one, a link and a bad exit code each use up a round.
begin_case flaws
expect_run 1 --retries 3 --render '
  echo ok > real
  case $ROUND in 1) ;; 2) : > "$OUTPUT";; 3) ln -s real "$OUTPUT";; 4) exit 7;; esac'
grep -q frame1-round4 log
expect_no_frame
