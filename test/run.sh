#!/bin/sh
# Tests the output and exit codes of the built program, $PROGRAM. It runs in an empty folder.
set -eu

# Runs a command, saves what it prints in the files out and err, and checks its exit code.
expect_exit() {
  expected_code=$1
  shift
  code=0
  "$@" > out 2> err || code=$?
  if [ "$code" != "$expected_code" ]; then
    echo "$*: expected exit code $expected_code, but got $code: $(cat err)"
    exit 1
  fi
}

expect_text() {
  grep -qF -- "$2" "$1" || { echo "expected '$2' in $1, but got: $(cat "$1")"; exit 1; }
}

printf 'IŞIKLI SİLGİ\n' > in
printf 'Işıklı silgi\n' > expected
expect_exit 0 "$PROGRAM" in
diff expected out

expect_exit 2 "$PROGRAM" missing
expect_text err 'no such file or folder'

expect_exit 0 "$PROGRAM" --help
expect_text out usage

printf 'ŞIK SLIM' | "$PROGRAM" > both 2>&1
[ "$(tail -n 1 both)" = 'Şık slım' ]

if [ -w /dev/full ]; then
  expect_exit 3 sh -c '"$PROGRAM" in > /dev/full'
  expect_text err 'output was lost'

  # The description is still printed when its uncertain words can't be.
  printf 'ŞIK SLIM' > doubtful
  expect_exit 3 sh -c '"$PROGRAM" doubtful 2> /dev/full'
  expect_text out 'Şık slım'
  expect_exit 0 sh -c '"$PROGRAM" in 2> /dev/full'
fi
