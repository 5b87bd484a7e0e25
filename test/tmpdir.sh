#!/bin/sh
# Looks at the $TMPDIR that the built program, $PROGRAM, gives its attempts. It runs in an empty
# folder.
set -eu
. "$(dirname "$0")/helpers.sh"

"$PROGRAM" --shot projects/dragon/seq010/sh0100/lighting/renders/beauty/3840x2160/v003 \
  --frames 1-2 --name f.##.x --slots 2 --retries 0 --render '
  test ${#TMPDIR} -le 60 && cd / && echo ok > "$TMPDIR/t" && cp "$TMPDIR/t" "$OUTPUT"'

if command -v python3; then
  "$PROGRAM" --shot python --frames 1 --name f# --slots 1 --retries 0 --render '
    python3 -c "import multiprocessing; print(multiprocessing.Manager().dict())" > "$OUTPUT"'
fi

# Each attempt notes its $TMPDIR, which has to be short, empty and usable from anywhere.
begin='
  set -e
  test "$(printf %s "$TMPDIR" | wc -c)" -le 60
  cd /
  test -z "$(ls -A "$TMPDIR/")"
  echo junk > "$TMPDIR/junk"
  echo "$TMPDIR" >> "$LAUNCH_DIR/seen"'

has_seen() { test "$(sort -u seen | wc -l)" = "$1"; }

expect_swept() {
  for path in $(cat seen); do
    if [ -e "$path" ] || [ -L "$path" ]; then echo "$path is still there"; exit 1; fi
  done
  test -z "$(find . -name junk)"
}

# That goes for winners, losers, failures, duplicates and retries, however long the names are.
long=$(printf %0200d 0)
for shot in s "$long/$long/$long"; do
  : > seen
  TMPDIR=$PWD "$PROGRAM" --shot "$shot" --frames=-9999999--9999998 --name "$long#" --slots 2 \
    --patience 1s --retry-delay 0s --check 'test -s "$TMPDIR/junk"' --render "$begin"'
    case $FRAME.$ROUND.$DUPLICATE in -9999999.1.0) exit 1 ;; -9999998.1.0) sleep 30 ;; esac
    echo ok > "$OUTPUT"'
  has_seen 4
  expect_swept
done

# What a killed run leaves is swept by the next for that shot, and not by one for another shot.
: > seen
"$PROGRAM" --shot killed --frames 1 --name f# --slots 1 --render "$begin; sleep 30" &
runner=$!
eventually has_seen 1
"$PROGRAM" --shot other --frames 1 --name f# --slots 1 --render 'echo ok > "$OUTPUT"'
test -s "$(cat seen)/junk"
kill -KILL $runner
expect_exit $runner 137

# This one's render makes its $TMPDIR afresh.
"$PROGRAM" --shot killed --frames 1 --name f# --slots 1 --retries 0 --render "$begin"'
  rm -r "$TMPDIR"; mkdir "$TMPDIR"; echo junk > "$TMPDIR/junk"; echo ok > "$OUTPUT"'
has_seen 2
expect_swept
