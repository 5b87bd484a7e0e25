#!/bin/sh
# Renders a long shot in many slots with the built program, $PROGRAM. It runs in an empty folder.
set -eu
. "$(dirname "$0")/helpers.sh"

run_limit=0

# Every tenth frame fails its first check.
expect_run 0 --shot shot --frames 1-500 --name f.#### --slots 64 --retry-delay 0s \
  --render 'echo "$FRAME" > "$OUTPUT"' \
  --check 'test $((FRAME % 10)) != 0 || test "$ROUND" = 2'
test "$(cat shot/*)" = "$(seq 500)"
test "$(grep -c 'the check exited with 1' report)" = 50
cmp report shot.racer/*/report.txt

# Every frame is rejected twice, and its second folder of passes replaces the first.
expect_run 1 --shot strict --frames 1-80 --name f.#### --slots 64 --retries 1 --retry-delay 0s \
  --render 'mkdir "$OUTPUT"; echo "$FRAME" > "$OUTPUT/pass$ROUND"' --check false --rejects bad
grep -qx 'Rejects kept: 1-80' report
test "$(cat bad/*/*)" = "$(seq 80)"
test "$(cat bad/*/pass2)" = "$(seq 80)"
