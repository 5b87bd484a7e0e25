#!/bin/sh
# Gives the built program, $PROGRAM, renders whose helpers have to be killed. It runs in an empty
# folder.
set -eu

expect_listed() {
  test "$(grep -B 1 '^Logs: ' report | head -n 1)" = "Kept after a helper was killed: $1" ||
    { cat report; exit 1; }
}

# The check is too weak to tell that this is half a frame.
"$PROGRAM" --shot half --frames 1 --name f# --slots 1 --check 'test -s "$OUTPUT"' \
  --render '(echo top; sleep 5; echo end) > "$OUTPUT" &' > report
test "$(cat half/f1)" = top
expect_listed 1
