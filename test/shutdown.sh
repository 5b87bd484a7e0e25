#!/bin/sh
# Sends SIGTERM to the built program, $PROGRAM, and then to its renderer, as a logout or a shutdown
# does. It runs in an empty folder.
set -eu
. "$(dirname "$0")/helpers.sh"

# Frame 1 finishes once there's a file `go`. Frame 2 never does, but when it's told to stop, it
# keeps the half that it has and exits with 0.
render='
  echo top > "$OUTPUT"
  if [ "$FRAME" = 2 ]; then
    trap "exit 0" TERM
    sleep 100 &
    echo $$ > "$LAUNCH_DIR/renderer"
    echo $PPID > "$LAUNCH_DIR/keeper"
    wait
  fi
  until [ -e "$LAUNCH_DIR/go" ]; do sleep 0.1; done
  echo bottom >> "$OUTPUT"'

# Starts a run whose log goes to $1.
start() {
  "$PROGRAM" --shot shot --frames 1-2 --name f# --slots 2 --render "$render" > report 2> "$1" &
  runner=$!
  eventually test -s keeper
  touch go
  eventually test -e shot/f1
}

shut_down() {
  kill -TERM $runner "-$(cat renderer)"
  eventually are_gone keeper
}

expect_only_whole_frames() {
  expect_exit $runner 143
  test "$(ls -A shot)" = f1 || { echo "half a frame is in the shot folder"; exit 1; }
  test "$(xargs < shot/f1)" = 'top bottom'
  test ! -e shot.racer/scratch
  grep -q '^INTERRUPTED: the shot folder has 1 of 2' report
}

# The machine is so busy that the renderer is gone before the runner gets a turn.
(
  mkdir starved
  cd starved
  start log
  kill -STOP $runner
  shut_down
  kill -CONT $runner
  expect_only_whole_frames
)

# The signal comes while the runner is dealing with another frame. A full pipe holds it there, as a
# slow disk would.
(
  mkdir busy
  cd busy
  mkfifo log
  exec 3<> log
  dd if=/dev/zero of=log bs=4096 oflag=nonblock 2> /dev/null || true
  start log
  shut_down
  head -c 4096 <&3 > /dev/null
  expect_only_whole_frames
)
