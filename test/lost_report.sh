#!/bin/sh
# The built program, $PROGRAM, has to exit with 101 if any of its report can't be written.
set -eu

[ -w /dev/full ] || { echo 'there is no /dev/full' > "$SKIP_FILE"; exit 0; }

expect_lost() {
  code=0
  "$PROGRAM" "$@" > /dev/full 2> err || code=$?
  [ "$code" = 101 ] || { echo "$*: expected exit code 101, but got $code"; exit 1; }
  grep -q "couldn't write" err
}

echo 'bad enrolled_with_no_way_to_sign_in' > harms
expect_lost --demo --rollout harms
expect_lost --demo --budget 0
