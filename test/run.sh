#!/bin/sh
# Tests the output and exit codes of the built program, $PROGRAM. It runs in an empty folder.
set -eu

# Runs a command, saves what it prints in the files out and err, and checks its exit code.
expect_exit() {
  expected_code=$1
  shift
  code=0
  "$@" > out 2> err || code=$?
  if [ "$code" != "$expected_code" ]; then
    echo "$*: expected exit code $expected_code, but got $code: $(cat err)"
    exit 1
  fi
}

expect_text() {
  grep -qF -- "$2" "$1" || { echo "expected '$2' in $1, but got: $(cat "$1")"; exit 1; }
}

examples="$(dirname "$0")/../examples"
expect_exit 0 "$PROGRAM" "$examples/phone.json"
diff "$examples/phone.txt" out

# The README's first design is the one in examples/, and its report is as shown.
readme_block() {
  sed -n '/^```'"$1"'$/,/^```$/p' "$examples/../README.md" | grep -v '^```'
}

readme_block json | diff - "$examples/small.json"
expect_exit 0 "$PROGRAM" "$examples/small.json"
readme_block text | diff - out

expect_exit 0 "$PROGRAM" --json < "$examples/phone.json"
expect_text out '"per_device": 0.940000'

echo '{"components": [' > cut-short
expect_exit 1 "$PROGRAM" cut-short

expect_exit 2 "$PROGRAM" missing
expect_text err 'no such file or folder'

expect_exit 0 "$PROGRAM" --help
expect_text out usage
