# What the scripts in this folder share.

top=$PWD

# A script may set these for `expect_run`: options that all of its runs have, a command to run them
# under, and the seconds after which a run counts as held up, or 0 for no limit.
common_options=
run_under=
run_limit=40

# Runs the program with the rest of the arguments, and checks that its exit code is $1. What it
# prints goes to the files `report` and `log`.
expect_run() {
  expected=$1
  shift
  timeout $run_limit $run_under "$PROGRAM" $common_options "$@" > report 2> log &
  expect_exit $! "$expected"
}

# Moves to a new folder, $1, so that a case doesn't meet the files of an earlier one.
begin_case() {
  mkdir "$top/$1"
  cd "$top/$1"
}

# Checks that no line of the file $2 has the text $1.
expect_no() {
  test -f "$2"
  if grep -e "$1" "$2"; then echo "$2 shouldn't say that"; exit 1; fi
}

# Runs a command until it succeeds, for up to 30 seconds.
eventually() {
  for _ in $(seq 300); do
    if "$@"; then return; fi
    sleep 0.1
  done
  echo "this never came true: $*"
  exit 1
}

# An orphan that has been killed stays a zombie until init gets around to it.
is_running() { grep -qs '^State:.[^ZX]' "/proc/$1/status"; }

# Takes a file of pids.
are_gone() {
  for pid in $(cat "$1"); do
    if is_running "$pid"; then return 1; fi
  done
}

expect_gone() {
  test -s "$1"
  are_gone "$1" || { echo "a process from $1 is still there"; exit 1; }
}

# Waits for the background job $1, and checks that its exit code is $2.
expect_exit() {
  code=0
  wait "$1" || code=$?
  test $code = "$2" || { echo "it exited with $code, and not with $2"; exit 1; }
}
