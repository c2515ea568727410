# Reviews

## 2027-01-08, at 549bc2b
One bug, which is about time. No wrong count, outcome, example or cause was seen.

**Tried**
- About 20,000 random programs of up to 18 flags, with random rollouts, against a separate
  interpreter that ran every combination. They had loops with two entries, endless loops, extreme
  numbers, repeated inputs, and many tied causes. Each ran on four budgets, on one core and on
  several, and with `--stats` and `--brief`. That covers the gaps that README.md names for the plan,
  the limit on jumps, reused reports and machines, the verdict and the causes.
- 57 to 65 flags, 1,000 and 20,000 flags, 9,880 `never` lines, and a million samples with `--brief`.
- Odd numbers, blanks, line ends and encodings, malformed rules, misused and repeated options, pipes,
  and a full disk.

### Bug: a rollout that allows 17 combinations takes a minute and a half
The input is a price with 16 flags and 64 rules and no loop, 2,000 samples, and a rollout that lets
at most one flag be on. This Python writes the files:

    rules = "".join(
        f"jump_unless f{k % 16} n{k}\nmul s s {90 + k * 7 % 23}\ndiv s s 100\n"
        f"add s s {k * k * 37 % 1000}\nn{k}:\n" for k in range(64))
    open("price", "w").write(
        "".join(f"flag f{i}\n" for i in range(16)) + "input s\n" + rules
        + "gt t s 200000\njump_if t high\nreturn ok\nhigh:\nreturn over\n")
    open("people", "w").write("".join(f"p{i} s={100000 + i}\n" for i in range(2000)))
    open("one-at-a-time", "w").write("bad over\n" + "".join(
        f"never f{a},f{b}\n" for b in range(16) for a in range(b)))

Then run `tmp/main price people --rollout one-at-a-time > report`.

**The right answer** is PASS, in seconds at most. SPEC.md's point is to beat running each
combination separately, and all 17 runs with `--alone` take 0.04 s together. The rollout's ticket
asked for seconds on 40 flags, 120 rules and 2,000 samples.

**The program** gives the right report after 92 s on four cores, which is six minutes of processor
time. It writes the same bytes in 0.1 s if the two lines `idle:` and `jump_if 0 idle` are put at the
top of the program, and in 0.24 s with `--budget 20000`.

This isn't the accepted cost of `never` lines on distant flags. The first 200 samples take 9 s with
the rollout, and 9 s for all 65,536 combinations without it.

### For the owner to decide
An owner might want each of these, so none is counted as a bug. The first two give a PASS with no
warning.
1. **Should a second `--rollout` be refused, or added to the first?** Only the last is read. Put
   `bad enrolled_with_no_way_to_sign_in` in `harms`, and `never split_recovery_codes` in `plan`.
   `--demo --rollout harms --rollout plan` says PASS and exits with 0, even if `harms` doesn't exist.
   The two lines in one file give `FAIL: 3 of 3 samples can end badly`.
2. **Should a CR by itself be refused?** NOTES.md says that it doesn't end a comment. So a rollout
   file with such line ends that starts with a comment, as in `# rules\rbad locked\r`, is read as
   empty. It gave PASS for a program that returns `locked`, and `--brief` hid the row.
3. **Which exit code should a lost report have?** README.md says 101, but
   `--demo --rollout harms > /dev/full` exits with 3, and `--demo --budget 0 > /dev/full` with 1. A
   FAIL with 80,000 samples does give 101. Each says on standard error that it couldn't write.

The limits on memory and time that the owner has already accepted are still there. Counting down
from 8,192 numbers took 11 s and 660 MB. Four samples that filled the default budget, on 20,000
flags, took 5 GB, where README.md gives up to 3 GB.

## 2027-01-08, at de4c30d
One more bug, which is also about time. No wrong count, outcome, example, verdict or cause was seen.
The code hasn't changed since the review above, so its bug and its questions still stand.

**Tried**
- About 2,800 random services of up to 160 rules and 300 samples, each also compiled to C and run in
  every allowed combination. Some had 20 to 58 flags, with a rollout that held or tied most of them.
  They had nested loops, handlers that jump back, numbers near 2^61 and 2^63, and 32 or 33 `never`
  lines. They ran on 1 to 16 cores.
- The margin for a reused machine, which README.md names as a gap. About 5,500 programs ran at the
  least budget that one sample needs, one node either side of it, and twice it. The reports were the
  same on any cores, with `--stats`, and for a sample in a file of its own.
- About 6,900 runs in which the search for causes outgrew the budget. Each cause listed was a real
  one, none with fewer flags was left out, and the cores and `--brief` didn't change the list.
- The demonstration's files cut at every byte, files given twice over or through a link, a report
  given as input, empty options, and pasting the causes in until it passes.
- Endless loops, 20,000 inputs or registers, 5,000 outcome names, and programs of 100,000 lines.

### Bug: a limit on jumps that nothing reaches turns four seconds into six minutes
The input has 20 flags and 200 samples. Its one loop goes through the 8,760 hours of a year, in every
combination. Ten checks each have two handlers at the end of the file, which jump back, as the
demonstration's `minor:` does. This Python writes the files:

    checks = "".join(
        f"le t of_day {i}\njump_if t done{i}\njump_if new{i} by_new{i}\n"
        f"jump_if old{i} by_old{i}\ndone{i}:\n" for i in range(10))
    handlers = "".join(
        f"by_new{i}:\nset way 2\njump done{i}\nby_old{i}:\nset way 1\njump done{i}\n"
        for i in range(10))
    open("year", "w").write(
        "".join(f"flag old{i}\nflag new{i}\n" for i in range(10))
        + "input hour\nadd end hour 8760\nset way 0\nnext:\nrem of_day hour 24\n" + checks
        + "add hour hour 1\nlt t hour end\njump_if t next\nreturn ok way=way\n" + handlers)
    open("people", "w").write("".join(f"p{i} hour={i}\n" for i in range(200)))

Then run `tmp/main year people > report`, with no options.

**The right answer** is three outcomes for each sample, in seconds. No combination takes more than
76,284 backward jumps, so the default limit of 100,000 ends none of them. SPEC.md says that values
split only where the flags make a difference, and no register here has more than three values.
README.md's warning about loops doesn't apply, since this one goes round equally often in all.

**The program** gives the right report after 372 s on four cores. With `--max-jumps 200000` it writes
the same bytes in 3.7 s. Nothing that it prints suggests raising the limit.

It can cost the verdict too. With just `p0`, an empty rollout and `--budget 5000`, it says UNKNOWN,
and with `--max-jumps 200000` added it says PASS.

### For the owner to decide
None of these is counted as a bug.
1. **Should a sample named `PASS`, `FAIL` or `UNKNOWN` be refused?** One named `PASS` gets a line
   such as `PASS: 2 outcomes in 4 allowed combinations`, even in a rollout that fails. The exit code
   is right, but a script that looks for a line starting with `PASS:` would be misled.
2. **Should the verdict say when the rollout had no `bad` line?** An empty file is allowed on
   purpose, but one that's empty by accident passes with no warning. For a program that can return
   `locked`, and `bad locked` in `rules`, `tmp/main program --rollout rules > rules` gives PASS. So
   does `cat program | tmp/main /dev/stdin --rollout /dev/stdin`.
3. **Should README.md give the cost of an endless loop?** Change the demonstration's
   `jump_if manual_review review` to go to `judge_risk`. Then 2,000 samples take 44 s, and 0.1 s with
   `--max-jumps 100`.

A very long program can be slow too, though probably only a generated one would be this long.
With 20,000 states that jump to one another, one sample took over 40 s, and with 5,000 it took 2 s.
