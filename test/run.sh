#!/bin/sh
# Tests the output and exit codes of the built program, $PROGRAM. It runs in an empty folder.
set -eu

# Runs a command, saves what it prints in the files out and err, and checks its exit code.
expect_exit() {
  expected_code=$1
  shift
  code=0
  "$@" > out 2> err || code=$?
  if [ "$code" != "$expected_code" ]; then
    echo "$*: expected exit code $expected_code, but got $code: $(cat err)"
    exit 1
  fi
}

expect_text() {
  grep -qF -- "$2" "$1" || { echo "expected '$2' in $1, but got: $(cat "$1")"; exit 1; }
}

echo '#road { width: 1; [zoom > 5] { width: 2 } }' > style
echo '[{"id": "A1", "layer": "road"}]' > features
printf 'A1 (road)\n  width: 2\n' > expected
expect_exit 0 "$PROGRAM" resolve style features --zoom 6
diff expected out

expect_exit 0 "$PROGRAM" check style features
echo '#road { width: 3 }' >> style
expect_exit 1 "$PROGRAM" check style features
expect_text out 'style:1:9: overridden: width'

expect_exit 2 "$PROGRAM" resolve missing features --zoom 6
expect_text err 'no such file or folder'

expect_exit 0 "$PROGRAM" --help
expect_text out usage

# Output that can't be written is never passed off as a result.
if [ -w /dev/full ]; then
  expect_exit 3 sh -c '"$0" resolve style features --zoom 6 > /dev/full' "$PROGRAM"
  expect_text err 'the output is incomplete'
  expect_exit 3 sh -c '"$0" check style features > /dev/full' "$PROGRAM"
fi
