#!/bin/sh
# Races real processes with the built program, $PROGRAM. It runs in an empty folder.
set -eu
. "$(dirname "$0")/helpers.sh"

# Frame 2 hangs with half an output. It ignores SIGTERM, and has a helper in a session of its own.
expect_run 0 --shot stuck --frames 1-3 --name f# --slots 2 --patience 1s --render '
  echo "top $DUPLICATE" > "$OUTPUT"
  if [ "$FRAME$DUPLICATE" = 20 ]; then
    trap "" TERM
    setsid sleep 100 &
    echo $$ $! > "$LAUNCH_DIR/losers"
    sleep 100
  fi
  echo "nice $(nice)" >> "$OUTPUT"'
low_priority=$(nice -n 10 nice)
test "$(xargs < stuck/f1)" = "top 0 nice $(nice)"
test "$(xargs < stuck/f2)" = "top 1 nice $low_priority"
test "$(ls -A stuck | xargs)" = 'f1 f2 f3'
test ! -e stuck.racer/scratch
expect_gone losers

# A frame that sleeps is called stalled. Its duplicate only succeeds if it's ten steps nicer.
expect_run 0 --shot asleep --frames=1-3 --name f.##.x --slots 2 --retry-delay 0s --retries 0 \
  --patience 1s --render '
  case $FRAME.$DUPLICATE in
    2.0) nice -n 10 nice > "$LAUNCH_DIR/low"; sleep 6; exit 1;;
    2.1) test $(nice) = $(cat "$LAUNCH_DIR/low") || exit 1;;
  esac
  echo ok > "$OUTPUT"'
grep -q stalled log

# Frames 3 and 4 are heavy, and do their work in a detached helper while their own shell sleeps.
expect_run 0 --shot heavy --frames 1-4 --name f# --slots 6 --patience 2s --render '
  if [ "$FRAME" -ge 3 ]; then
    (setsid timeout 7 sh -c "while :; do :; done" &)
    sleep 7
  else
    timeout 0.3 sh -c "while :; do :; done"
    sleep 0.7
  fi
  echo "$DUPLICATE" > "$OUTPUT"'
expect_no raced log

# Both rivals wait for each other, and then exit together, with outputs of several files.
expect_run 0 --shot tie --frames 1-2 --name f# --slots 2 --patience 1s --render '
  mkdir "$OUTPUT"
  for pass in beauty depth; do echo "$DUPLICATE" > "$OUTPUT/$pass"; done
  if [ "$FRAME" = 2 ]; then
    gate=$LAUNCH_DIR/gate
    if [ "$DUPLICATE" = 0 ]; then mkfifo "$gate"; cat "$gate"; else : > "$gate"; fi
  fi'
cmp tie/f2/beauty tie/f2/depth
test "$(grep -c 'frame2.*done' log) $(grep -c 'frame2.*lost' log)" = '1 1'

# A runner that's killed takes its processes with it, and the next run sweeps up and carries on.
"$PROGRAM" --shot killed --frames 1-2 --name f# --slots 1 --render '
  echo first > "$OUTPUT"
  if [ "$FRAME" = 2 ]; then setsid sleep 100 & echo $$ $! > "$LAUNCH_DIR/victims"; sleep 100; fi' &
runner=$!
eventually test -s victims
kill -KILL $runner
wait $runner || true
test "$(ls -A killed)" = f1
"$PROGRAM" --shot killed --frames 1-2 --name f# --slots 1 --render 'echo second > "$OUTPUT"'
expect_gone victims
test "$(cat killed/* | xargs)" = 'first second'
test ! -e killed.racer/scratch
