#!/bin/sh
# Runs the built program, $PROGRAM, on rollouts that allow very few of a program's combinations.
set -eu

. "$(dirname "$0")/helpers.sh"
python3 "$(dirname "$0")/../bench/loads.py" .

# Each run takes a second or two, and would take minutes if it worked on every combination.
time_limit=45

expect_exit 0 price prices --rollout at-most-1 --brief
diff - out <<'END'
Left out: 2,000 samples that can't end badly

PASS: no sample can end badly
END

awk 'BEGIN { for (i = 0; i < 2000; i++) print "p" i " s=" 79164 + i }' > lower
expect_exit 3 price lower --rollout stages --brief
diff - out <<'END'
p1998: 2 outcomes in 17 allowed combinations
  count  outcome  example
     16  ok       -
      1  over     f0,f1,f2,f3,f4,f5,f6,f7,f8,f9,f10,f11,f12,f13

p1999: 2 outcomes in 17 allowed combinations
  count  outcome  example
     16  ok       -
      1  over     f0,f1,f2,f3,f4,f5,f6,f7,f8,f9,f10,f11,f12,f13

Left out: 1,998 samples that can't end badly

FAIL: 2 of 2,000 samples can end badly
never f0,f1,f2,f3,f4,f5,f6,f7,f8,f9,f10,f11,f12,f13  # p1998: over
END

expect_exit 3 price prices --rollout groups
[ "$(grep -c ' in 16 allowed combinations$' out)" = 2000 ]

expect_exit 0 price prices --rollout at-most-2
[ "$(grep -c '^ *137  ok  *-$' out)" = 2000 ]
