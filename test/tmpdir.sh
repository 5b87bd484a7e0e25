#!/bin/sh
# Looks at the $TMPDIR that the built program, $PROGRAM, gives its attempts. It runs in an empty
# folder.
set -eu
. "$(dirname "$0")/helpers.sh"

"$PROGRAM" --shot projects/dragon/seq010/sh0100/lighting/renders/beauty/3840x2160/v003 \
  --frames 1-2 --name f.##.x --slots 2 --retries 0 --render '
  test ${#TMPDIR} -le 60 && cd / && echo ok > "$TMPDIR/t" && cp "$TMPDIR/t" "$OUTPUT"'

if command -v python3; then
  "$PROGRAM" --shot python --frames 1 --name f# --slots 1 --retries 0 \
    --render 'python3 -c "import multiprocessing; print(multiprocessing.Manager().dict())" > "$OUTPUT"'
fi
