#!/bin/sh
# Kills the keepers of the built program, $PROGRAM, which leaves their attempts' helpers running.
# It runs in an empty folder.
set -eu
. "$(dirname "$0")/helpers.sh"

# The render has a helper in its own group, and one in a session of its own that keeps writing.
# A second round only succeeds if both are gone.
export HELPERS="$(cd "$(dirname "$0")" && pwd)/helpers.sh"
export SCRIBBLE='while sleep 0.1; do mkdir -p "$TMPDIR"; echo half > "$OUTPUT"; done'
render='
  . "$HELPERS"
  if [ "$ROUND" = 2 ]; then are_gone "$NOTES.helpers" && echo whole > "$OUTPUT"; exit; fi
  sleep 60 &
  echo $! > "$NOTES.helpers"
  setsid timeout 60 sh -c "$SCRIBBLE" &
  echo $! >> "$NOTES.helpers"
  echo $PPID > "$NOTES.keeper"
  wait'

start() {
  NOTES=$PWD/$1 "$PROGRAM" --shot "$1" --frames 1 --name f# --slots 1 --retries 1 \
    --retry-delay 0s --render "$render" &
  runner=$!
  eventually test -s "$1.keeper"
}

# This run is for another shot, so its processes have to be left alone.
start other
bystander=$runner
trap 'kill $bystander' EXIT

# The runner and its keeper are killed together. The next run kills what they left, and sweeps up.
start shot
kill -STOP $runner "$(cat shot.keeper)"
kill -KILL "$(cat shot.keeper)" $runner
expect_exit $runner 137
for pid in $(cat shot.helpers); do is_running "$pid"; done
"$PROGRAM" --shot ./shot/ --frames 1 --name f# --slots 1 --retries 0 \
  --render '. "$HELPERS"; are_gone "$LAUNCH_DIR/shot.helpers" && echo whole > "$OUTPUT"'
expect_gone shot.helpers
test "$(cat shot/*)" = whole
test ! -e shot.racer/scratch

# A keeper is killed by itself. Its attempt fails, and leaves nothing behind for the retry to meet.
start alone
kill -KILL "$(cat alone.keeper)"
expect_exit $runner 0
expect_gone alone.helpers
test "$(cat alone/*)" = whole
test ! -e alone.racer/scratch

for pid in $(cat other.helpers); do is_running "$pid"; done
trap - EXIT
kill $bystander
expect_exit $bystander 143
expect_gone other.helpers
