#!/bin/sh
# Looks at the names that the built program, $PROGRAM, gives frames. It runs in an empty folder.
set -eu
. "$(dirname "$0")/helpers.sh"

common_options='--shot shot --retry-delay 0s'

# A minus sign takes the place of one of the zeros.
expect_run 0 --frames=-2-1 --name f.###.x --slots 2 --retries 0 \
  --render 'test -z "$(ls -A)" && echo ok > "$OUTPUT"' --check '
  case $FRAME:${OUTPUT##*/} in -2:f.-02.x|-1:f.-01.x|0:f.000.x|1:f.001.x) ;; *) exit 1;; esac'
grep -q frame-2-round1 log

# A name with two runs of # is refused.
expect_run 2 --frames=1-2 --name v#.####.exr --slots 1 --render 'echo ok > "$OUTPUT"'
grep -q -e --name log
