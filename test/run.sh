#!/bin/sh
# Tests the output and exit codes of the built program, $PROGRAM. It runs in an empty folder.
set -e
set -u

# Runs a command, saves what it prints in the files out and err, and checks its exit code.
expect_exit() {
  expected_code=$1
  shift
  code=0
  "$@" > out 2> err || code=$?
  if [ "$code" != "$expected_code" ]; then
    echo "$*: expected exit code $expected_code, but got $code: $(cat err)"
    exit 1
  fi
}

expect_text() {
  grep -qF -- "$2" "$1" || { echo "expected '$2' in $1, but got: $(cat "$1")"; exit 1; }
}

cat > service <<'END'
machine cores=2 cache=32K line=64 miss=15ns
cohort max=16 wait=100us
stage parse code=24K work=2us
stage format code=24K work=2us
path get parse format
END

expect_exit 0 "$PROGRAM" service
expect_text out 'the limit would be 500,000 requests a second'

echo 'path put parse store' >> service
expect_exit 1 "$PROGRAM" service
expect_text err 'line 6: no stage above is named store'

expect_exit 2 "$PROGRAM" missing
expect_text err 'no such file or folder'

expect_exit 0 "$PROGRAM" --help
expect_text out usage
