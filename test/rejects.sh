#!/bin/sh
# Has the built program, $PROGRAM, keep what a check rejects. It runs in an empty folder.
set -eu
. "$(dirname "$0")/helpers.sh"

common_options='--shot shot --name f.##.x --slots 2 --retry-delay 0s'
check='grep -rq good "$OUTPUT"'

expect_swept() { test ! -e shot.racer/scratch; }
expect_names() { test "$(ls -A "$1" | xargs)" = "$2"; }

# The latest reject stays, even if its frame succeeds. A failed render leaves none.
expect_run 1 --frames 1-4 --check "$check" --rejects review/bad --render '
  case $FRAME.$ROUND in
    2.*|3.1) echo "black $ROUND" > "$OUTPUT";;
    4.*) echo half > "$OUTPUT"; exit 1;;
    *) echo good > "$OUTPUT";;
  esac'
expect_swept
grep -qx 'Rejects kept: 2-3' report
expect_names review/bad 'f.02.x f.03.x'
test "$(cat review/bad/* | xargs)" = 'black 3 black 1'

# A folder replaces a file, and then another folder, whose passes go with it.
echo mine > review/bad/notes.txt
expect_run 1 --frames 1-3 --retries 1 --check "$check" --rejects review/bad \
  --render 'mkdir "$OUTPUT"; echo black > "$OUTPUT/pass$ROUND"; echo junk > junk'
expect_swept
grep -qx 'Rejects kept: 2' report
expect_names review/bad 'f.02.x f.03.x notes.txt'
expect_names review/bad/f.02.x pass2
test "$(cat review/bad/f.03.x review/bad/notes.txt | xargs)" = 'black 1 mine'

# A check that crashes has failed by itself. This time a file replaces the folder.
expect_run 1 --frames 2 --retries 0 --check 'kill -KILL $$' --rejects review/bad \
  --render 'echo garbled > "$OUTPUT"'
expect_swept
grep -qx garbled review/bad/f.02.x

# One that fails because it's told to stop hasn't.
expect_run 1 --frames 2 --retries 0 --timeout 1s --check 'trap "exit 1" TERM; sleep 100 & wait' \
  --rejects review/bad --render 'echo unchecked > "$OUTPUT"'
expect_swept
grep -qx garbled review/bad/f.02.x
expect_no Rejects report

# A duplicate's reject is kept, here by way of a link.
rm -r shot shot.racer review/bad
ln -s review linked
expect_run 0 --frames 1-4 --patience 1s --retries 0 --timeout 40s --check "$check" \
  --rejects linked/bad/ --render '
    case $FRAME.$DUPLICATE in
      3.0) sleep 5; until [ -e "$LAUNCH_DIR/review/bad/f.03.x" ]; do sleep 1; done;;
      3.1) echo "black duplicate" > "$OUTPUT"; exit 0;;
    esac
    echo good > "$OUTPUT"'
expect_swept
grep -qx 'Rejects kept: 3' report
expect_names review/bad f.03.x
test "$(cat review/bad/f.03.x shot/f.03.x | xargs)" = 'black duplicate good'

# A reject that can't be kept is swept, and the run goes on.
expect_run 0 --frames 5 --check "$check" --rejects gone --render '
  if rmdir "$LAUNCH_DIR/gone"; then echo black; else echo good; fi > "$OUTPUT"'
expect_swept
grep -q "frame5-round1: couldn't keep its reject" log
expect_no Rejects report

expect_refusal() {
  expect_run 2 --frames 6 --render 'touch "$LAUNCH_DIR/rendered"' "$@"
  expect_swept
  grep -q -e --rejects log
  test ! -e rendered
  expect_names shot 'f.01.x f.02.x f.03.x f.04.x f.05.x'
}

echo mine > notes.txt
ln -s shot/bad dangling
expect_refusal --rejects review/bad
for folder in notes.txt shot shot/bad dangling dangling/bad shot.racer/scratch/bad /proc; do
  expect_refusal --check "$check" --rejects $folder
done

# Rejects are still kept once the folder that the run started in is gone.
mkdir launch
env -C launch "$PROGRAM" --shot ../late --frames 1 --name f.##.x --slots 1 --retries 0 \
  --render 'rmdir "$LAUNCH_DIR"; echo black > "$OUTPUT"' --check false --rejects ../late-bad &
expect_exit $! 1
grep -qx black late-bad/f.01.x
