#!/bin/sh
# Runs the built program, $PROGRAM, on full-sized rollouts.
set -eu

. "$(dirname "$0")/helpers.sh"
python3 "$(dirname "$0")/../bench/loads.py" .

# Forty flags and 2,000 samples, with 120 rules in the program, and up to 120 in the rollout.
for rollout in rollout-3 rollout-120; do
  expect_exit 3 forty people-2000 --rollout "$rollout"
  expect_line 'FAIL: 1,[0-9]{3} of 2,000 samples can end badly'
  expect_line '# There are more\.'
  grep '^never' out > causes
  [ "$(wc -l < causes)" -eq 10 ]

  # Each comment is the first refusal that the combination gets alone.
  while read -r _ flags _ ending; do
    [ "$("$PROGRAM" forty people-2000 --alone "$flags" | grep ': refused$' | sed -n 1p)" = "$ending" ]
  done < causes
done

# The cores change nothing, even on budgets that some samples or searches outgrow.
for budget in 30000 60000 100000 10000000; do
  for cores in 1 4; do
    code=0
    STET_CORES="$cores" "$PROGRAM" twenty people-20 --rollout rollout-twenty --budget "$budget" \
      > "on$cores" || code=$?
    if grep -q INCOMPLETE "on$cores"; then [ "$code" = 1 ]; else [ "$code" = 3 ]; fi
  done

  cmp on1 on4
done

# A loop leaves the program to the general machine, which has to list the same tables and causes.
{ echo 'jump_if 0 spin'; cat twenty; printf 'spin:\njump spin\n'; } > looping
expect_exit 3 twenty people-3 --rollout rollout-twenty
mv out fast
expect_exit 3 looping people-3 --rollout rollout-twenty
cmp fast out

# A hundred flags would each double the outcomes, but each may only be on if the one before it is.
{
  echo 'set x 0'
  for i in $(seq 100); do printf 'flag f%d\nmul x x 3\nadd x x f%d\nrem x x 1000000007\n' "$i" "$i"; done
  printf 'jump_if f98 late\nreturn ok x=x\nlate:\nreturn late\n'
} > program
{ echo 'bad late'; for i in $(seq 99); do echo "never f$((i + 1)),!f$i"; done; } > stages
expect_exit 3 program --rollout stages
expect_line 'main: 99 outcomes in 101 allowed combinations'
expect_line "never $(seq -s , -f 'f%g' 98)  # main: late"
[ "$(grep -c '^never\|^#' out)" = 1 ]

# Rules that tie forty flags to forty others, far apart, outgrow the budget by themselves.
for i in $(seq 40); do echo "never f$i,f$((i + 50))"; done > pairs
expect_exit 1 program --rollout pairs --budget 1000000
[ "$(cat out)" = 'UNKNOWN: the diagrams outgrew their budget' ]
