#!/bin/sh
# Gives the built program, $PROGRAM, race slots. It runs in an empty folder.
set -eu
. "$(dirname "$0")/helpers.sh"

common_options='--shot shot --name f.##.x --patience 1s --retries 0 --retry-delay 0s'

begin_case refused
expect_run 2 --frames 1-2 --slots 1 --race-slots=-1 --render 'echo ok > "$OUTPUT"'
grep -q race-slots log

# Frame 3 spins in the only slot.
begin_case single
expect_run 0 --frames 1-5 --slots 1 --race-slots=1 --render '
  if [ $FRAME.$DUPLICATE = 3.0 ]; then while :; do :; done; fi
  echo ok > "$OUTPUT"'
grep -q raced log
expect_no Waited report

# Two frames that spin take turns in the race slot.
begin_case turns
expect_run 0 --frames 1-9 --slots 2 --race-slots=1 --render '
  case $FRAME.$DUPLICATE in
    3.0|6.0) while :; do :; done;;
    3.1) sleep 0.3;;
    6.1) test -s "$LAUNCH_DIR/shot/f.03.x" || exit 1;;
  esac
  echo ok > "$OUTPUT"'
grep -q raced log

# A frame fails if another is running.
begin_case originals
expect_run 0 --frames 1-4 --slots 1 --race-slots=3 --render '
  mkdir "$LAUNCH_DIR/busy" && sleep 0.2 && rmdir "$LAUNCH_DIR/busy" && echo ok > "$OUTPUT"'

# The rest of the shot is rendered during a race.
begin_case midway
expect_run 0 --frames 1-16 --slots 2 --race-slots=1 --render '
  case $FRAME.$DUPLICATE in
    3.0) while :; do :; done;;
    3.1) touch "$LAUNCH_DIR/racing"; until test -s "$LAUNCH_DIR/shot/f.16.x"; do sleep 0.1; done;;
    16.*) test -e "$LAUNCH_DIR/racing" || exit 1;;
    *) sleep 0.3;;
  esac
  echo ok > "$OUTPUT"'
grep -q raced log

# An explosion isn't raced.
begin_case explosion
expect_run 0 --frames 1-9 --slots 3 --race-slots=3 --check 'test ! -e "$LAUNCH_DIR/twice"' \
  --render '
  if [ $DUPLICATE = 1 ]; then touch "$LAUNCH_DIR/twice"; fi
  t=2.5
  if [ $FRAME -le 3 ]; then t=0.3; fi
  timeout $t sh -c "while :; do :; done"
  echo ok > "$OUTPUT"'
expect_no raced log

# With no race slot, the report says that one was wanted.
begin_case waiting
expect_run 0 --frames 1-3 --slots 1 --render '
  if [ $FRAME = 2 ]; then sleep 6; fi
  echo ok > "$OUTPUT"'
grep -B 1 '^Logs: ' report | grep -q '^Waited 0:00:0[1-5] for room to race: 2$'
