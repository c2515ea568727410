#!/bin/sh
# Runs the built program, $PROGRAM, with and without --brief on full-sized rollouts.
set -eu

. "$(dirname "$0")/helpers.sh"
python3 "$(dirname "$0")/../bench/loads.py" .

# --brief prints the reports that are unfinished or have a bad row, counts the rest, and keeps the
# verdict. The arguments are the exit code, the bad outcome and the command's own.
expect_brief() {
  verdict_code=$1
  bad=$2
  shift 2
  expect_exit "$verdict_code" "$@"
  python3 - "$bad" > abridged <<'END'
import sys
*reports, verdict = open("out").read().split("\n\n")
marks = [": INCOMPLETE", "  fault: ", f"  {sys.argv[1]} "]
kept = [report for report in reports if any(mark in report for mark in marks)]
left_out = f"Left out: {len(reports) - len(kept):,} samples that can't end badly"
print(*kept, left_out, verdict, sep="\n\n", end="")
END

  for cores in 1 4; do
    (export STET_CORES="$cores"; expect_exit "$verdict_code" "$@" --brief)
    cmp abridged out
  done
}

expect_brief 3 refused forty people-2000 --rollout rollout-3

# Most of the batches, and then all of them, have nothing to print.
enrollment="$(dirname "$0")/../demo/enrollment.txt"
lockout=enrolled_with_no_way_to_sign_in
printf 'bad %s\nnever retire_sms,!passkeys\n' "$lockout" > risky
printf 'bad %s\nnever retire_passwords\n' "$lockout" > safe
sed '/^person[0-9]*000 /!s/smartphone=0/smartphone=1/' demo-people > crowd
expect_brief 3 "$lockout" "$enrollment" crowd --rollout risky
expect_brief 0 "$lockout" "$enrollment" crowd --rollout safe
[ "$(head -n 1 out)" = "Left out: 80,000 samples that can't end badly" ]

# Only some of the samples fit in this budget.
head -n 2000 demo-people > crowd
expect_brief 1 "$lockout" "$enrollment" crowd --rollout risky --budget 100
