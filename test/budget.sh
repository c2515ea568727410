#!/bin/sh
# On a budget that some samples outgrow, each has to get the report that it gets in a file of its
# own, on any number of cores. person12 was once INCOMPLETE only because of those before it.
set -eu

python3 "$(dirname "$0")/../bench/loads.py" .

# Prints the reports, without the blank lines between them.
report() {
  code=0
  "$PROGRAM" twenty "$1" --budget "$budget" > out || code=$?
  if grep -q INCOMPLETE out; then [ "$code" = 1 ]; else [ "$code" = 0 ]; fi
  grep . out
}

for budget in 20000 40000 100000 60000; do
  while read -r person; do
    echo "$person" > one
    report one
  done < people-20 > apart

  for cores in 1 2 4; do
    (export STET_CORES="$cores"; report people-20) > together
    cmp apart together
  done
done

grep -q '^person12: 126 outcomes' together
grep -q INCOMPLETE together
