#!/bin/sh
# Pauses the built program, $PROGRAM, while its renders carry on. It runs in an empty folder.
set -eu
. "$(dirname "$0")/helpers.sh"

common_options='--shot shot --name f.##.x --patience 1s --retries 0 --retry-delay 0s'

# Returns a render whose first frame stops the runner for $1 seconds.
pausing_for() {
  echo '
    if [ $FRAME = 1 ]; then
      sleep 0.3
      runner=$(sed -n "s/^PPid:[[:space:]]*//p" /proc/$PPID/status)
      kill -STOP $runner; sleep '"$1"'; kill -CONT $runner
    else
      sleep 1
    fi
    echo ok > "$OUTPUT"'
}

begin_case hang
expect_run 0 --frames 1-2 --slots 2 --hang-limit 4s --render "$(pausing_for 5)" \
  --check 'timeout 2 sha1sum /dev/zero; test -s "$OUTPUT"'

begin_case timeout
expect_run 0 --frames 1-2 --slots 2 --timeout 5s --render "$(pausing_for 6)" \
  --check 'sleep 1.5; test -s "$OUTPUT"'
grep -q 'the slowest was . at 0:00:0[1-4]' report

# Ctrl-Z and `fg` signal the runner's whole process group. `timeout` gives it a group of its own, as
# a terminal's shell would. Frame 3 really hangs.
begin_case terminal
timeout 60 "$PROGRAM" --shot shot --frames 1-3 --name f# --slots 3 --hang-limit 6s --retries 0 \
  --check 'timeout 2 sha1sum /dev/zero; test -s "$OUTPUT"' --render '
    touch "$LAUNCH_DIR/started$FRAME"
    if [ $FRAME = 3 ]; then sleep 100; fi
    sleep 1
    echo ok > "$OUTPUT"' > report 2> log &
group=$!
eventually test -e started3
kill -TSTP -$group
sleep 8
kill -CONT -$group
expect_exit $group 1
grep -qx 'Missing: 3' report
grep -q 'frame3-round1: used no processor time' log
