#!/bin/sh
# Gives the built program, $PROGRAM, shot folders that another tool has been in. It runs in an empty
# folder.
set -eu
. "$(dirname "$0")/helpers.sh"

mkdir -p shot/f.03.x
echo old > shot/f.01.x
touch shot/f.02.x shot/f.03.x/beauty
"$PROGRAM" --shot shot --frames 1-5 --name f.##.x --slots 2 --render 'echo ok > "$OUTPUT"' \
  > report 2> log &
expect_exit $! 1
test "$(head -n 1 log)" = 'Placeholders: 2-3'
test "$(cat shot/f.0[1245].x shot/f.03.x/* | xargs)" = 'old ok ok'
