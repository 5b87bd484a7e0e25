#!/bin/sh
# Gives the built program, $PROGRAM, outputs that are read-only folders. It runs in an empty folder.
set -eu
. "$(dirname "$0")/helpers.sh"

common_options='--frames 1-1 --name f.##.x --slots 1 --retry-delay 0s'
render='mkdir "$OUTPUT"; echo $ROUND > "$OUTPUT/beauty"; chmod -R a-w "$OUTPUT"'

# Root may write anywhere, so it gives up that right, to be like an ordinary user.
if [ "$(id -u)" = 0 ]; then
  run_under='setpriv --bounding-set -dac_override,-dac_read_search,-fowner --inh-caps -all'
  $run_under true || { echo "root can't give up its rights here" > "$SKIP_FILE"; exit 0; }
fi

trap 'chmod -R u+w .' EXIT

expect_read_only() {
  test "$(cat "$1/beauty")" = "$2"
  test -z "$(find "$1" -perm /222)"
}

expect_run 0 --shot first --render "$render"
expect_read_only first/f.01.x 1

# The second round's reject replaces the first's.
expect_run 0 --shot shot --retries 2 --rejects bad --render "$render" \
  --check 'test $ROUND = 3 && grep -qx 2 "$LAUNCH_DIR/bad/f.01.x/beauty"'
expect_read_only shot/f.01.x 3
expect_read_only bad/f.01.x 2
test ! -e shot.racer/scratch
