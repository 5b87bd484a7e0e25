#!/bin/sh
# Gives the built program, $PROGRAM, an effect on twos. It runs in an empty folder.
set -eu
. "$(dirname "$0")/helpers.sh"

common_options='--shot shot --name f.##.x --patience 1s --retries 0 --retry-delay 0s'

expect_run 0 --frames 1-8 --slots 4 --race-slots 3 --check 'test ! -e "$LAUNCH_DIR/twice"' \
  --render '
  if [ $DUPLICATE = 1 ]; then touch "$LAUNCH_DIR/twice"; fi
  case $FRAME in 3|5|7) t=4;; *) t=0.3;; esac
  timeout $t sh -c "while :; do :; done"
  echo ok > "$OUTPUT"'
expect_no raced log
