#!/bin/sh
# Gives the built program, $PROGRAM, renders whose helpers have to be killed. It runs in an empty
# folder.
set -eu
. "$(dirname "$0")/helpers.sh"

expect_listed() {
  test "$(grep -B 1 '^Logs: ' report | head -n 1)" = "Kept after a helper was killed: $1" ||
    { cat report; exit 1; }
}

# The check is too weak to tell that this is half a frame.
expect_run 0 --shot half --frames 1 --name f# --slots 1 --check 'test -s "$OUTPUT"' \
  --render '(echo top; sleep 5; echo end) > "$OUTPUT" &'
test "$(cat half/f1)" = top
expect_listed 1

# A frame is listed exactly if the attempt that was kept had a helper killed, by either command.
# Frame 1 finishes late, the helper of 2 ends in time, 4 is kept from a clean retry, and 5 is never
# kept.
expect_run 1 --shot mixed --frames 1-9 --name f# --slots 9 --retries 1 --retry-delay 0s --render '
  echo pixels > "$OUTPUT"
  case $FRAME.$ROUND in
    1.1) sleep 1; sleep 30 & ;;
    2.1) sleep 0.1 & ;;
    4.1 | 5.* | 8.2) sleep 30 & ;;
    7.1) setsid sleep 30 & ;;
  esac' --check '
  case $FRAME.$ROUND in
    4.1 | 5.* | 8.1) exit 1 ;;
    9.1) sleep 30 & ;;
  esac'
test "$(ls mixed | xargs)" = 'f1 f2 f3 f4 f6 f7 f8 f9'
expect_listed '1, 7-9'

expect_run 0 --shot clean --frames 1 --name f# --slots 1 --render 'echo ok > "$OUTPUT"'
expect_no Kept report
