#!/bin/sh
# Renders a long shot in many slots with the built program, $PROGRAM. It runs in an empty folder.
set -eu

# Every tenth frame fails its first check.
"$PROGRAM" --shot shot --frames 1-500 --name f.#### --slots 64 --retry-delay 0s \
  --render 'echo "$FRAME" > "$OUTPUT"' \
  --check 'test $((FRAME % 10)) != 0 || test "$ROUND" = 2' > report 2> log
test "$(cat shot/*)" = "$(seq 500)"
test "$(grep -c 'the check exited with 1' report)" = 50
cmp report shot.racer/*/report.txt
