#!/bin/sh
# Tries to make the built program, $PROGRAM, change a finished frame. It runs in an empty folder.
set -eu
. "$(dirname "$0")/helpers.sh"

common_options='--name f.##.x --slots 1 --retry-delay 0s'

# Rejects can't go in another shot's folder.
mkdir v1 v1.racer
echo good > v1/f.01.x
touch v1.racer/timings
for folder in v1 v1/review/bad; do
  expect_run 2 --shot v2 --frames 1-1 --retries 0 --render 'echo black > "$OUTPUT"' --check false \
    --rejects $folder
  grep -q -e --rejects log
  test "$(ls -A v1) $(cat v1/f.01.x)" = 'f.01.x good'
done

# Frame 2 is held by a link to an earlier reject of frame 1, which therefore stays.
mkdir held bad
echo fine > bad/f.01.x
ln -s ../bad/f.01.x held/f.02.x
expect_run 0 --shot held --frames 1-2 --retries 1 --check 'grep -qx fine "$OUTPUT"' --rejects bad \
  --render 'if [ $ROUND = 1 ]; then echo black; else cat "$LAUNCH_DIR/held/f.02.x"; fi > "$OUTPUT"'
grep -q "frame1-round1: couldn't keep its reject" log
test "$(cat held/* | xargs)" = 'fine fine'
test ! -e held.racer/scratch
expect_no Rejects report

# That goes for names that aren't UTF-8 too, and for a link that only a reject would complete.
odd=$(printf 'caf\351')
mkdir "$odd"
ln -s "$PWD/$odd/bad/f.01.x" "$odd/hop$odd"
mkdir -p "$odd/shot/f.09.x"
ln -s "../../hop$odd" "$odd/shot/f.09.x/$odd"
expect_run 1 --shot "$odd/shot" --frames 1-2 --retries 0 --render 'echo black > "$OUTPUT"' \
  --check false --rejects "$odd/bad"
test "$(ls -A "$odd/bad")" = f.02.x
expect_run 2 --shot v2 --frames 1 --render true --check false --rejects "$odd/shot/bad"

# An output that shares a file with a cache would change with it, so it fails, and isn't a reject.
linking='
  echo $FRAME > "$LAUNCH_DIR/cache"
  if [ $FRAME = 1 ]; then ln "$LAUNCH_DIR/cache" "$OUTPUT"
  else mkdir "$OUTPUT"; ln "$LAUNCH_DIR/cache" "$OUTPUT/beauty"; fi'
for options in '' '--check false --rejects linked-bad'; do
  expect_run 1 --shot linked --frames 1-2 --retries 0 --render "$linking" $options
  test "$(grep -c 'hard link' log) $(grep -c 'hard link' report)" = '2 2'
  test -z "$(ls -A linked)"
done
test -z "$(ls -A linked-bad)"

# So does one that its check links to.
expect_run 1 --shot linked --frames 1 --retries 0 --render 'echo ok > "$OUTPUT"' \
  --check 'ln "$OUTPUT" "$LAUNCH_DIR/proxy"'
grep -q 'hard link' log

# A frame that's already there counts, however many names it has.
ln cache linked/f.01.x
expect_run 0 --shot linked --frames 1 --render false

# A reject doesn't take the place of another shot's folder that has its name.
common_options='--name v# --slots 1 --retry-delay 0s'
expect_run 0 --shot shot --frames=1-1 --retries 1 --rejects . --check 'grep -qx good "$OUTPUT"' \
  --render 'if [ $ROUND = 1 ]; then echo black; else cat "$LAUNCH_DIR/v1/f.01.x"; fi > "$OUTPUT"'
grep -q "couldn't keep its reject" log
test "$(ls -A v1) $(cat v1/f.01.x)" = 'f.01.x good'
