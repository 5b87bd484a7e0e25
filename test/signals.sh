#!/bin/sh
# Signals the built program, $PROGRAM, in the middle of a race. It runs in an empty folder.
set -eu
. "$(dirname "$0")/helpers.sh"

# Both rivals for frame 2 write half an output, start a helper in a session of its own, and wait for
# the file `go`. If they're told to stop, they exit with 0 as though they had finished.
render='
  echo "top $DUPLICATE" > "$OUTPUT"
  if [ "$FRAME" = 2 ]; then
    trap "exit 0" TERM
    setsid sleep 100 &
    helper=$!
    echo $$ $helper >> "$LAUNCH_DIR/pids"
    if [ "$DUPLICATE" = 0 ]; then sleep 100; fi
    touch "$LAUNCH_DIR/racing"
    cat "$LAUNCH_DIR/go"
    kill $helper
  fi
  echo bottom >> "$OUTPUT"'

# Starts a race in a new folder, $1, under the rest of the arguments. The runner leads a process
# group, as it would at a terminal. sh has its background jobs ignore Ctrl-C, which env undoes.
start_race() {
  mkdir "$1"
  cd "$1"
  shift
  mkfifo go
  env --default-signal setsid "$@" "$PROGRAM" --shot shot --frames 1-2 --name f# --slots 2 \
    --patience 1s --timeout 1m --retries 0 --render "$render" > report 2> log &
  runner=$!
  eventually test -e racing
}

expect_rerun_completes() {
  test "$(ls -A shot)" = f1
  "$PROGRAM" --shot shot --frames 1-2 --name f# --slots 2 --render 'echo again > "$OUTPUT"'
  expect_gone pids
  test "$(cat shot/* | xargs)" = 'top 0 bottom again'
  test ! -e shot.racer/scratch
}

# A signal that can be caught stops and sweeps both rivals, and neither's half is kept.
for signal_and_code in INT:130 TERM:143 HUP:129; do (
  start_race "${signal_and_code%:*}"
  kill "-${signal_and_code%:*}" "-$runner"
  expect_exit $runner "${signal_and_code#*:}"
  expect_gone pids
  test ! -e shot.racer/scratch
  grep -q '^INTERRUPTED: the shot folder has 1 of 2' report
  cmp report shot.racer/*/report.txt
  expect_rerun_completes
) done

# If the runner is killed, both rivals die without waiting for another run.
(
  start_race KILL
  kill -KILL "-$runner"
  expect_exit $runner 137
  eventually are_gone pids
  expect_rerun_completes
)

# Under nohup, closing the terminal disturbs neither the runner nor the race.
(
  start_race nohup nohup
  kill -HUP "-$runner"
  sleep 2
  for pid in $runner $(cat pids); do is_running "$pid"; done
  : > go
  expect_exit $runner 0
  expect_gone pids
  test "$(xargs < shot/f2)" = 'top 1 bottom'
  grep -q '^Duplicates won 1 of 1 race' report
)
