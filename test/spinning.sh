#!/bin/sh
# Gives the built program, $PROGRAM, frames that spin. It runs in an empty folder.
set -eu
. "$(dirname "$0")/helpers.sh"

common_options='--name f.##.x --patience 1s'

expect_duplicate_won() { grep -Eq "^ +$1 +1 +duplicate .* done$" report; }

# Frame 3 spins, and its first duplicate fails.
expect_run 0 --shot flaky --frames 1-5 --slots 3 --retries 1 --retry-delay 0s --render '
  if [ $FRAME = 3 ]; then
    if [ $DUPLICATE = 0 ]; then while :; do :; done; elif mkdir "$LAUNCH_DIR/once"; then exit 1; fi
  fi
  echo ok > "$OUTPUT"'
grep -q raced log
expect_duplicate_won 3

# Frames 3 and 4 both spin.
expect_run 0 --shot pair --frames 1-6 --slots 4 --render '
  case $FRAME.$DUPLICATE in 3.0|4.0) while :; do :; done;; esac
  echo ok > "$OUTPUT"'
grep -q raced log
expect_duplicate_won 3
expect_duplicate_won 4

# An explosion looks the same at first, and has at most one frame rendered twice.
: > twice
expect_run 0 --shot explosion --frames 1-6 --slots 6 --render '
  if [ $DUPLICATE = 1 ]; then echo $FRAME >> "$LAUNCH_DIR/twice"; fi
  case $FRAME in 3|4|5) timeout 4 sh -c "while :; do :; done";; esac
  echo ok > "$OUTPUT"'
test "$(wc -l < twice)" -le 1

# Frame 3 fails, and then spins in the next run, where it's the only frame.
expect_run 1 --shot rerun --frames 1-5 --slots 2 --retries 0 \
  --render 'test $FRAME != 3 && echo ok > "$OUTPUT"'
expect_run 0 --shot rerun --frames 1-5 --slots 2 --render '
  if [ $DUPLICATE = 0 ]; then while :; do :; done; fi
  echo ok > "$OUTPUT"'
grep -q raced log
expect_duplicate_won 3
