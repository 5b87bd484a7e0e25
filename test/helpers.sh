# What the scripts in this folder share.

# Runs a command until it succeeds, for up to 30 seconds.
eventually() {
  for _ in $(seq 300); do
    if "$@"; then return; fi
    sleep 0.1
  done
  echo "this never came true: $*"
  exit 1
}

# An orphan that has been killed stays a zombie until init gets around to it.
is_running() { grep -qs '^State:.[^ZX]' "/proc/$1/status"; }

# Takes a file of pids.
are_gone() {
  for pid in $(cat "$1"); do
    if is_running "$pid"; then return 1; fi
  done
}

expect_gone() {
  test -s "$1"
  are_gone "$1" || { echo "a process from $1 is still there"; exit 1; }
}

# Waits for the background job $1, and checks that its exit code is $2.
expect_exit() {
  code=0
  wait "$1" || code=$?
  test $code = "$2" || { echo "it exited with $code, and not with $2"; exit 1; }
}

# Renders a shot in a new folder, $1, with the rest of the arguments. A run that's held up fails.
race_in() (
  mkdir "$1"
  cd "$1"
  shift
  timeout 40 "$PROGRAM" --shot shot --name f.##.x --patience 1s --retries 0 --retry-delay 0s "$@" \
    > report 2> log
)
