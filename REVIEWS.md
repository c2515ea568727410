# Reviews

## 2027-01-08, at 549bc2b
One bug, which is about time. No wrong count, outcome, example or cause was seen.

**Tried**
- About 20,000 random programs of up to 18 flags, with random rollouts, against a separate
  interpreter that ran every combination. They had loops with two entries, endless loops, extreme
  numbers, repeated inputs, and many tied causes. Each ran on four budgets, on one core and on
  several, and with `--stats` and `--brief`. That covers the gaps that README.md names for the plan,
  the limit on jumps, reused reports and machines, the verdict and the causes.
- 57 to 65 flags, 1,000 and 20,000 flags, 9,880 `never` lines, and a million samples with `--brief`.
- Odd numbers, blanks, line ends and encodings, malformed rules, misused and repeated options, pipes,
  and a full disk.

### Bug: a rollout that allows 17 combinations takes a minute and a half
The input is a price with 16 flags and 64 rules and no loop, 2,000 samples, and a rollout that lets
at most one flag be on. This Python writes the files:

    rules = "".join(
        f"jump_unless f{k % 16} n{k}\nmul s s {90 + k * 7 % 23}\ndiv s s 100\n"
        f"add s s {k * k * 37 % 1000}\nn{k}:\n" for k in range(64))
    open("price", "w").write(
        "".join(f"flag f{i}\n" for i in range(16)) + "input s\n" + rules
        + "gt t s 200000\njump_if t high\nreturn ok\nhigh:\nreturn over\n")
    open("people", "w").write("".join(f"p{i} s={100000 + i}\n" for i in range(2000)))
    open("one-at-a-time", "w").write("bad over\n" + "".join(
        f"never f{a},f{b}\n" for b in range(16) for a in range(b)))

Then run `tmp/main price people --rollout one-at-a-time > report`.

**The right answer** is PASS, in seconds at most. SPEC.md's point is to beat running each
combination separately, and all 17 runs with `--alone` take 0.04 s together. The rollout's ticket
asked for seconds on 40 flags, 120 rules and 2,000 samples.

**The program** gives the right report after 92 s on four cores, which is six minutes of processor
time. It writes the same bytes in 0.1 s if the two lines `idle:` and `jump_if 0 idle` are put at the
top of the program, and in 0.24 s with `--budget 20000`.

This isn't the accepted cost of `never` lines on distant flags. The first 200 samples take 9 s with
the rollout, and 9 s for all 65,536 combinations without it.

### For the owner to decide
An owner might want each of these, so none is counted as a bug. The first two give a PASS with no
warning.
1. **Should a second `--rollout` be refused, or added to the first?** Only the last is read. Put
   `bad enrolled_with_no_way_to_sign_in` in `harms`, and `never split_recovery_codes` in `plan`.
   `--demo --rollout harms --rollout plan` says PASS and exits with 0, even if `harms` doesn't exist.
   The two lines in one file give `FAIL: 3 of 3 samples can end badly`.
2. **Should a CR by itself be refused?** NOTES.md says that it doesn't end a comment. So a rollout
   file with such line ends that starts with a comment, as in `# rules\rbad locked\r`, is read as
   empty. It gave PASS for a program that returns `locked`, and `--brief` hid the row.
3. **Which exit code should a lost report have?** README.md says 101, but
   `--demo --rollout harms > /dev/full` exits with 3, and `--demo --budget 0 > /dev/full` with 1. A
   FAIL with 80,000 samples does give 101. Each says on standard error that it couldn't write.

The limits on memory and time that the owner has already accepted are still there. Counting down
from 8,192 numbers took 11 s and 660 MB. Four samples that filled the default budget, on 20,000
flags, took 5 GB, where README.md gives up to 3 GB.
