#!/bin/sh
# Gives the built program, $PROGRAM, duplicates that get stuck. It runs in an empty folder.
set -eu
. "$(dirname "$0")/helpers.sh"

common_options='--shot shot --name f.##.x --patience 1s --retries 0 --retry-delay 0s'

# Frame 3's first duplicate spins too, and makes way for frame 6's. Its second wins.
begin_case spinning
expect_run 0 --frames 1-8 --slots 2 --race-slots=1 --render '
  case $FRAME.$DUPLICATE in
    3.0|6.0) while :; do :; done;;
    3.1) if mkdir "$LAUNCH_DIR/once"; then while :; do :; done; fi;;
  esac
  echo ok > "$OUTPUT"'
test "$(grep called log)" = 'frame3-round1-duplicate: called off'
grep -Eq '^ +3 +1 +duplicate .* called off$' report
grep -Eq '^ +3 +1 +duplicate .* done$' report

# Frame 3's duplicate is idle, but it's all that the frame has left.
begin_case orphan
expect_run 0 --frames 1-6 --slots 1 --race-slots=1 --render '
  case $FRAME.$DUPLICATE in
    3.0) until test -e "$LAUNCH_DIR/racing"; do :; done; exit 1;;
    3.1) touch "$LAUNCH_DIR/racing"; sleep 3.5;;
    6.0) while :; do :; done;;
  esac
  echo ok > "$OUTPUT"'
grep -q raced log
expect_no called log

# That's so even while the failed original's helper has its two seconds to finish.
begin_case lingering
expect_run 0 --frames 1-8 --slots 2 --race-slots=1 --render '
  case $FRAME.$DUPLICATE in
    3.0) until test -e "$LAUNCH_DIR/racing"; do :; done; sleep 100 & exit 1;;
    3.1) touch "$LAUNCH_DIR/racing"; sleep 3.5;;
    6.0) while :; do :; done;;
  esac
  echo ok > "$OUTPUT"'
expect_no called log

# Two duplicates are stuck when frame 6 sticks. Each takes a while to stop, and then saves half a
# frame and exits with 0. One is called off, and keeps its slot until it's gone.
begin_case stubborn
expect_run 0 --frames 1-6 --slots 3 --race-slots=2 --render '
  case $FRAME.$DUPLICATE in
    2.0|4.0|6.0) sleep 100;;
    2.1|4.1)
      if mkdir "$LAUNCH_DIR/once$FRAME"; then
        trap "sleep 2.5; echo half > \"$OUTPUT\"; touch \"$LAUNCH_DIR/gone\"; exit 0" TERM
        sleep 10 & wait
      fi;;
    6.1) test -e "$LAUNCH_DIR/gone" || exit 1;;
  esac
  echo ok > "$OUTPUT"'
test "$(grep -c called log)" = 1
test "$(cat shot/* | xargs)" = 'ok ok ok ok ok ok'
