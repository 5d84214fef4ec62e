# What the scripts in this folder share. It has no #! line, so it isn't run as a test.
set -eu
export LC_ALL=C

# fail MESSAGE
fail() {
  echo "$1" >&2
  exit 1
}

# within SECONDS ARGUMENT...
# Runs the built program with a time limit.
within() {
  seconds=$1
  shift
  timeout "$seconds" "$PROGRAM" "$@"
}

# expect_exit CODE MESSAGE COMMAND...
# The command exits with this code, and its standard error has just this message, or nothing if
# MESSAGE is empty. Its input and output are the caller's.
expect_exit() {
  expected_code=$1
  message=$2
  shift 2
  code=0
  "$@" 2> errors || code=$?
  [ "$code" != 124 ] || fail "$*: ran out of time"
  [ "$code" = "$expected_code" ] || fail "$*: expected exit code $expected_code, but got $code"
  { [ -z "$message" ] || echo "stripes: $message"; } | cmp -s - errors \
    || fail "$*: expected the message '$message', but got '$(cat errors)'"
}

# expect_rejection MESSAGE COMMAND...
# The command prints nothing, and exits with 1 and this message.
expect_rejection() {
  expect_exit 1 "$@" > output
  shift
  [ ! -s output ] || fail "$*: expected nothing to be printed"
}

# expect_answer LINE COMMAND...
# The command succeeds, and prints just this line.
expect_answer() {
  line=$1
  shift
  expect_exit 0 "" "$@" > output
  echo "$line" | cmp -s - output || fail "$*: expected '$line', but got '$(cat output)'"
}
