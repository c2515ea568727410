#!/bin/sh
# Tests the output and exit codes of the built program, $PROGRAM. It runs in an empty folder.
set -eu

. "$(dirname "$0")/helpers.sh"

expect_text() {
  grep -qF -- "$2" "$1" || { echo "expected '$2' in $1, but got: $(cat "$1")"; exit 1; }
}

printf 'flag a\nreturn seen a=a\n' > program
expect_exit 0 program --alone a
expect_text out 'main: seen a=1'

expect_exit 1 program --budget 0
expect_text out 'Nothing is claimed about 2 of the 2 combinations.'

expect_exit 0 --demo
expect_text out 'traveler: 10 outcomes in 1,048,576 combinations'

expect_exit 2 missing
expect_text err 'no such file or folder'

expect_exit 0 --help
expect_text out usage
