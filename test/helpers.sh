# The scripts' checks. Each says what went wrong, and stops the script. A script runs in an empty
# folder, with the built program's path in $PROGRAM.
set -eu
demo=$(dirname "$0")/../demo

fail() {
  echo "$*" >&2
  exit 1
}

expect() { "$@" || fail "this didn't hold: $*"; }

# Runs a command, saves what it prints in the files out and err, and checks its exit code.
expect_exit() {
  expected_code=$1
  shift
  code=0
  "$@" > out 2> err || code=$?
  test "$code" = "$expected_code" \
    || fail "$*: expected exit code $expected_code, but got $code: $(cat err)"
}

expect_text() { grep -qF -- "$2" "$1" || fail "expected '$2' in $1, but got: $(cat "$1")"; }

# Checks the names in a folder, which are given in byte order.
expect_files() {
  listed=$1
  shift
  expect test "$(LC_ALL=C ls -A "$listed")" = "$(printf '%s\n' "$@")"
}
