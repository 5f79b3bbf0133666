#!/bin/sh
# Tests the output and exit codes of the built program, $PROGRAM. It runs in an empty folder.
set -eu

# Runs a command, saves what it prints in the files out and err, and checks its exit code.
expect_exit() {
  expected_code=$1
  shift
  code=0
  "$@" > out 2> err || code=$?
  if [ "$code" != "$expected_code" ]; then
    echo "$*: expected exit code $expected_code, but got $code: $(cat err)"
    exit 1
  fi
}

expect_text() {
  grep -qF -- "$2" "$1" || { echo "expected '$2' in $1, but got: $(cat "$1")"; exit 1; }
}

printf 'd<ex>omi</ex>n<ex>u</ex>s <del>uita\r\nuia</del>' > a
expect_exit 0 "$PROGRAM" layers a
expect_text out 'dns <del>uita'

printf 'd<ex>omi</ex>n<ex>i</ex>s <del>vita</del>\n<del>via</del>\n' > b
expect_exit 0 "$PROGRAM" compare a b --out both
expect_text out '2 times, letters: A reads "u", B reads "v"'
expect_exit 0 "$PROGRAM" recover both A
cmp a out
expect_exit 0 "$PROGRAM" recover both B
cmp b out

ln -s a link
expect_exit 2 "$PROGRAM" compare a b --out link
expect_text err 'would overwrite'
ln b hard
expect_exit 2 "$PROGRAM" compare a b --out hard
expect_text err 'would overwrite'
expect_exit 2 "$PROGRAM" compare link b --out a
expect_text err 'would overwrite'

expect_exit 0 "$PROGRAM" disputes a b
sed 's/^?/B/' out > sheet
expect_exit 0 "$PROGRAM" settle a b sheet --out agreed
cmp b agreed
ln -s sheet sheet_link
expect_exit 2 "$PROGRAM" settle a b sheet --out sheet_link
expect_text err 'would overwrite the sheet'

expect_exit 2 "$PROGRAM" layers missing
expect_text err 'no such file or folder'

expect_exit 0 "$PROGRAM" --help
expect_text out usage
