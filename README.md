# allflags

Feature flags that are harmless by themselves can do harm together, and twenty of them have over a
million combinations. allflags finds such combinations before you ship them. You give it your logic
as a small bytecode program, and some sample inputs. It runs every combination of the flags at once,
and prints each distinct outcome, how many combinations lead there, and an example. If you also say
what may ship and what mustn't happen, it gives a verdict of PASS or FAIL.

Proofs cover the core of the work, which is running the combinations together and counting them. The
printed report as a whole is only tested, and so is the verdict.
[What's proved and what's tested](#whats-proved-and-whats-tested) says where the proofs stop.

## An example
Build the command in the project's top folder, and run the rest there too.

    stet build && cp tmp/main tmp/allflags

The demonstration is an identity service's enrollment logic, with twenty flags. `tmp/allflags --demo`
reports on all three of its samples. To keep this short, take just the first.

    $ head -n 1 demo/samples.txt > tmp/employee.txt
    $ tmp/allflags demo/enrollment.txt tmp/employee.txt
    employee: 9 outcomes in 1,048,576 combinations
        count  outcome                                       example
      524,288  refused_paused                                signups_paused
      135,168  enrolled factors_to_set_up=2 session_days=30  -
      135,168  enrolled factors_to_set_up=2 session_days=7   short_sessions
      131,072  refused_uninvited                             invite_only
       36,864  enrolled factors_to_set_up=1 session_days=30  retire_passwords
       36,864  enrolled factors_to_set_up=1 session_days=7   retire_passwords,short_sessions
       36,864  refused_too_few_factors                       retire_passwords,retire_sms
        6,144  enrolled_with_no_way_to_sign_in               retire_passwords,retire_sms,grace_period
        6,144  fault: division by zero at line 87            retire_passwords,retire_sms,grace_period,split_recovery_codes

An example lists the flags that are on, as few as possible, or is `-` if none are. The last two rows
show that some settings together lock the employee out, or crash. You can try an example by itself.

    $ tmp/allflags demo/enrollment.txt tmp/employee.txt --alone retire_passwords,retire_sms,grace_period
    employee: enrolled_with_no_way_to_sign_in

Now write a *rollout* file, which says that sign-ups won't be paused and that a lockout is bad. The
report covers only what may ship, and ends with a FAIL and its cause.

    $ echo 'never signups_paused' > tmp/rollout.txt
    $ echo 'bad enrolled_with_no_way_to_sign_in' >> tmp/rollout.txt
    $ tmp/allflags demo/enrollment.txt tmp/employee.txt --rollout tmp/rollout.txt
    employee: 8 outcomes in 524,288 allowed combinations
        count  outcome                                       example
      135,168  enrolled factors_to_set_up=2 session_days=30  -
      135,168  enrolled factors_to_set_up=2 session_days=7   short_sessions
      131,072  refused_uninvited                             invite_only
       36,864  enrolled factors_to_set_up=1 session_days=30  retire_passwords
       36,864  enrolled factors_to_set_up=1 session_days=7   retire_passwords,short_sessions
       36,864  refused_too_few_factors                       retire_passwords,retire_sms
        6,144  enrolled_with_no_way_to_sign_in               retire_passwords,retire_sms,grace_period
        6,144  fault: division by zero at line 87            retire_passwords,retire_sms,grace_period,split_recovery_codes

    FAIL: 1 of 1 sample can end badly
    never retire_passwords,retire_sms,grace_period  # employee: enrolled_with_no_way_to_sign_in

The cause is written as a rule. Paste it into the file, and the rollout passes.

    $ echo 'never retire_passwords,retire_sms,grace_period' >> tmp/rollout.txt
    $ tmp/allflags demo/enrollment.txt tmp/employee.txt --rollout tmp/rollout.txt
    employee: 6 outcomes in 458,752 allowed combinations
        count  outcome                                       example
      129,024  enrolled factors_to_set_up=2 session_days=30  -
      129,024  enrolled factors_to_set_up=2 session_days=7   short_sessions
      114,688  refused_uninvited                             invite_only
       36,864  refused_too_few_factors                       retire_passwords,retire_sms
       24,576  enrolled factors_to_set_up=1 session_days=30  retire_passwords
       24,576  enrolled factors_to_set_up=1 session_days=7   retire_passwords,short_sessions

    PASS: no sample can end badly

## Running it
The command is `allflags PROGRAM SAMPLES`, or `allflags --demo`, with any of these options.

| Option | What it does |
|-|-|
| `--alone FLAGS` | Runs just that combination, on a plain interpreter. |
| `--brief` | Leaves out the samples that can't end badly. It needs `--rollout`. |
| `--budget N` | Limits the diagrams to N nodes at a time. The default is 10,000,000. |
| `--max-jumps N` | Ends a combination in a fault if it would take more than N backward jumps. The default is 100,000. |
| `--rollout FILE` | Covers only what may ship, and gives a verdict. It can't be used with `--alone`. |
| `--stats` | Says how many instructions and nodes each sample took. With `--alone`, it just gives a warning. |

An option that's given twice is refused. In all three kinds of file, a line ends with LF or CR LF,
and the two may be mixed. A CR that isn't directly followed by LF is refused, even in a comment.

If the diagrams outgrow the budget, the sample is marked INCOMPLETE. The outcomes found so far are
listed with counts that are only lower bounds, and examples that may not be the simplest. Nothing is
claimed about the other combinations.

It exits with 0 if every sample was finished, whatever the outcomes, with 1 if one outgrew the
budget, with 2 for a bad file or option, and with 3 if a rollout fails. If any of the report can't be
written, it exits with 101, whatever the verdict. A closed pipe ends it quietly, with 141.

## The bytecode
A program is text, with one item on each line. A `#` starts a comment.

    flag strict
    input age
      set minimum 16
      jump_unless strict check
      set minimum 18
    check:
      ge allowed age minimum
      jump_if allowed accept
      return refused minimum=minimum
    accept:
      return accepted

A VALUE is a 64-bit signed integer, a register, or a flag, which is 1 if it's on and 0 if it's off.
Any number but 0 counts as true. A register needs no declaration, but has to be set on every path to
where it's read. Names have ASCII letters, digits and `_`, and don't start with a digit.

| Line | Meaning |
|-|-|
| `flag NAME` | Declares a flag. |
| `input NAME` | Declares a register that each sample sets. |
| `LABEL:` | Names the next instruction. |
| `set REGISTER VALUE` | Copies the value. |
| `add REGISTER VALUE VALUE`, and `sub`, `mul`, `div`, `rem`, `min`, `max` | Computes. Division rounds toward 0. Overflow and division by zero are faults. |
| `eq REGISTER VALUE VALUE`, and `ne`, `lt`, `le`, `gt`, `ge`, `both`, `either` | Gives 1 or 0. The last two are logical "and" and "or". |
| `jump LABEL`, `jump_if VALUE LABEL`, `jump_unless VALUE LABEL` | Jumps. It's backward if it goes to the same or an earlier instruction. |
| `return OUTCOME FIELD=VALUE ...` | Ends the run. Each return of one outcome needs the same fields, in the same order. |

A file of samples has a line for each, with its name and all of the inputs, such as `teen age=17`. A
program with no inputs doesn't need one.

## Checking a rollout
A rollout file says what may ship and what mustn't happen. Its comments and blank lines are as in a
program.

    never signups_paused
    never retire_sms,!passkeys   # Passkeys come first.
    bad enrolled_with_no_way_to_sign_in

| Line | Meaning |
|-|-|
| `never a,b,!c` | Rules out each combination that has a and b on, and c off. The others are *allowed*. |
| `bad OUTCOME` | Makes that outcome bad, whatever its fields. Every fault is always bad, including too many backward jumps. |

Any other line is refused, as are an undeclared flag, a flag twice on a line, an outcome that no
`return` has, and rules that allow nothing. The file may be empty or have no `bad` line, and then only
faults are bad. The tables cover only the allowed combinations, and a verdict follows them.

| Verdict | When | Exit code |
|-|-|-|
| PASS | No allowed combination ends badly for any sample. | 0 |
| FAIL | One does. The causes follow. | 3 |
| UNKNOWN | A sample is INCOMPLETE. If the rules themselves outgrow the budget, there are no tables. | 1 |

A *cause* is an allowed combination that ends badly for some sample, unless another of those has only
some of its flags on, and no others. Its line can be pasted into the file, and names the first sample
for which it ends badly. A cause with no flag on is just a comment, `# with no flag on, SAMPLE:
OUTCOME`. Up to ten are listed, with the fewest flags first. If the list may not be whole, it ends
with `# There are more.` or `# The search for causes outgrew the budget.`

A pasted line rules out every combination that has those flags on, including any that would have
ended well.

With `--brief`, a sample's report is only printed if its table has a bad row, or it's INCOMPLETE and
so might have had one. Those reports are whole and in order. If there are any others, a line such as
`Left out: 2 samples that can't end badly` counts them. The verdict, the causes and the exit code
don't change.

## Speed
Samples run on all cores. Set `STET_CORES` to use fewer. The demonstration takes about a millisecond.
These times are for four cores, with the report written to a file. bench/loads.py makes the files.

| Program | Samples | Time | Memory |
|-|-|-|-|
| 20 flags and 200 rules | 2,000 | 0.7 s | 38 MB |
| 40 flags and 120 rules | 2,000 | 0.7 s | 49 MB |
| The demonstration's | 80,000 | 0.055 s | 24 MB |

A rollout's cost depends on how far apart the program uses each rule's flags, since every rule that
spans the program can double the counting. These are for the 40 flags and 2,000 samples, on a slower
machine than the table above.

| `never` lines, of three or four flags each | Time | Memory |
|-|-|-|
| No rollout | 1.8 s | 47 MB |
| None, and `bad refused` | 2.1 s | 97 MB |
| 120, of neighboring flags | 9 s | 180 MB |
| 3, of any flags | 4 s | 170 MB |
| 10, of any flags | 34 s | 460 MB |
| 30, of any flags | 17 s for just 20 samples | 840 MB |

A narrow rollout's cost depends on how many combinations it allows. These are for a price with 16
flags and 64 rules, and 2,000 samples, on that slower machine.

| The rollout allows | Combinations | Time | Memory |
|-|-|-|-|
| At most one flag on | 17 | 0.2 s | 26 MB |
| Each flag only with the one before | 17 | 0.5 s | 26 MB |
| Four groups of flags, each all on or all off | 16 | 0.3 s | 26 MB |
| At most two flags on | 137 | 1.7 s | 35 MB |

## Known limits
The work depends on how many different values the flags make. A hundred flags that are only counted
take a moment. Twenty that give each combination its own outcome take about half a second and
370 MB. A loop that goes round a different number of times in most combinations can take far longer
than running them all separately.

An endless loop is costly, since it runs until the limit on jumps ends it. On 2,000 samples, one took
40 s, and 0.06 s with `--max-jumps 100`.

A very long program can be slow too. One with 20,000 states that jump to one another can take over
40 s.

A limit on jumps that nothing reaches usually costs nothing. Where branches rejoin, the command
carries on with the larger of their counts of backward jumps. If that passes the limit, it has to
start again and count each combination's own, which can take a hundred times as long, and far more
nodes (src/together.stet). So an unreached limit can still be costly for these programs. If one is
slow or INCOMPLETE, **try raising `--max-jumps`.**
- The sides with the most jumps add up to more than the limit, though no combination takes them all.
  For instance, in a long loop one handler runs if a flag is on, the branches rejoin, and then
  another runs only if it's off. With no loops, such a route leaves the program to the general
  machine.
- A sample outgrows the budget, after all its branches together have jumped more often than the
  limit. It's run again with the counting, which now and then fits where the first run didn't.

The budget only counts nodes, so it isn't a limit on memory or time.
- Filling the default budget takes about 10 seconds, and from 600 MB to more than 3 GB. With 20,000
  flags, it took 5 GB.
- Combinations that have left a loop keep that round's alternatives until all have left. Counting
  down from each of 8,192 numbers takes 650 MB on any budget that it fits, if the number is used
  afterward.
- An operation on two wide diagrams remembers the pairs of nodes that it visits, and there can be
  far more of those than nodes.
- Counting a diagram that tests 100,000 flags in a row takes 2 GB, which grows with the square of
  that number. By 800,000 it exhausts the stack, which stops the command with an error.

## How it works
A register holds either one number, or alternatives that are labeled by binary decision diagrams. A
branch divides the set of running combinations, and the earliest step that any have reached always
runs next, joining all that are there. The steps are ordered by the program's flow and not its
layout, so in a program with no loops each instruction runs at most once (src/schedule.stet).

Two machines work that way, and write the same report (src/report.stet). src/runner.stet chooses
between them for each sample.
- **The one-pass machine** takes programs with no loops and up to 58 flags (src/one_pass.stet). A
  register's alternatives are the leaves of one diagram, so that their labels share every node
  (src/partitions.stet). Several rules share one rebuild of a large diagram (src/splits.stet), the
  flags are ordered for each sample (src/ordering.stet), and small results are remembered from one
  sample to the next (src/pool.stet).
- **The general machine** takes every other program, and any sample that outgrows the budget on the
  first (src/machine.stet). Each alternative has a diagram of its own (src/value.stet,
  src/diagrams.stet). It can be a thousand times slower, but knows what it has finished when it
  stops.

Samples run on all cores, which divide the budget, and one that needs more is run again by itself
(src/batches.stet). `--stats` uses one core, and counts the work of the machine that wrote the
report. A machine that's reused from sample to sample only gets a sixteenth of the budget, and a
sample that needs more starts afresh, so a tight budget takes longer.

Under a rollout, the general machine starts with just the allowed combinations (src/allowed.stet).
The one-pass machine leaves the others out when it counts, and takes a flag that a one-flag rule holds
on or off as a number. If the rules leave their flags only a few settings, a sample goes to the
general machine once its values grow larger than those could need. To find the causes, a sample is
run again if it might have one of the simplest (src/causes.stet). src/verdict.stet gives the
verdict, and src/listing.stet decides what `--brief` leaves out.

## What's proved and what's tested
The proofs cover the work inside each machine, and two small steps of the output. The printed report
as a whole is only tested, and so is a rollout's PASS or FAIL. No proof says that a run ends without
a crash, how long it takes, or how many nodes it needs. This account follows a run from start to end,
and whatever it doesn't call proved is at most tested.

**Reading the input** is only tested. That includes refusing repeated options and stray CRs, and that
the fast reader of samples accepts what the plain one does. Once a rollout's rules are read, it's
proved that they allow just the combinations that none of them matches, and that the number of those
is exact.

**Running a sample** is where most of the proofs are. In both machines, it's proved that each operator
gives the exact answer, and faults just when that doesn't fit or it divides by zero, and that a
register's alternatives never have the same number twice. That branches rejoin as early as they can
is only tested.
- In the general machine, it's proved that each allowed combination has exactly one outcome or is
  unfinished, even when the budget runs out, and that no other combination is included. That outcome
  is proved to be the one that the combination gets alone, and so is what `--alone` gives
  (src/alone.stet), though both proofs leave out the fault for too many backward jumps. A run that
  doesn't count each combination's own jumps is proved never to give an outcome to one that passes
  `--max-jumps`. The counter that's added to a program in that case is only tested. So are the
  fault's line, the limit under `--alone`, and that all combinations finish if the budget is enough.
- In the one-pass machine, it's proved that if a run stays within the budget, each combination ends
  exactly once, with the return and fields, or the fault, that it gets alone (src/plan_alone.stet).
  That holds even where a value is remembered from an earlier sample. This proof is about a *plan*,
  which is the program rearranged for this machine, with numbers for the flags that a rollout holds.
  That the plan does what the program does is only tested. So is ordering the flags for each sample,
  and keeping the rules and the examples in step with that order.

**Keeping to the budget** is proved of each machine. Its diagrams stay within its share, apart from
the working space for one operation. That no more machines exist at once than there are shares isn't
proved. It's only tested that earlier samples and the cores don't change whether a sample is
finished. Only a new machine's failure makes it INCOMPLETE. A reused one has a sixteenth of the
budget, and that it never finishes what a new one couldn't with the whole rests on that margin.

**Making a report** starts with each machine's counting step. It's proved that the count of a set of
combinations is exact, and that its example is a member with as few flags on as any. The rest is only
tested: giving that step the right diagrams, with just the allowed combinations, adding up its
answers, putting them beside the right outcomes, and reusing the report of an earlier sample that
ended in the same way. On every report that's worked out, the command checks that the counts, with
any unfinished combinations, add up to the number allowed, and stops if they don't.

**Finding the causes** has one proved step. The general machine's search in one sample finds the
simplest combinations that no earlier find explains, and only says that it's done if none is left.
Giving it just the bad combinations is only tested, as are the one-pass machine's search and making
one list from all the samples. Before it lists a cause, the command checks that it's allowed and ends
badly on the plain interpreter, and stops if not. The line's sample and outcome come from that run.

**Printing** has two proved steps. Under `--brief`, the step that leaves a report out keeps it if
its sample is marked as bad or unfinished. It changes neither the text before that report nor the
marks that the verdict comes from. Marking the samples, finding where a report begins, and the rest
of `--brief` are only tested. It's also proved that the exit code is only 0, 1 or 3 if standard
output was flushed after the last of the report, and Stet's runtime said that none was lost. That a
lost report gives 101, and a closed pipe 141, is only tested.

### How the proofs work
`stet prove --thorough` checks them, and the lemmas are in src/proofs/. The claims about a whole run
follow one *traced* combination. It could be any, so they hold for all. The proofs rely on two checks
at run time, which stop the command if they fail. Before the general machine starts, each exit in its
schedule has to lead to the right instruction, and be marked if it's backward. When a plan is made,
it may name no cell outside a lane's own.

### How the tests work
`stet test --thorough --scripts` runs them. The main ones compare two ways of getting an answer.
- Reports on random programs, with nested loops, faults and three inputs, are compared with the plain
  interpreter, in every combination of up to 10 flags, and in random ones of up to 80. The
  demonstration is compared with a million separate runs of the same logic written as ordinary code.
- The verdict and the causes, and whether their list is whole, are compared with running every
  allowed combination alone, on random programs, rules and budgets, for up to 8 flags.
- The output of `--brief` is compared with the whole output, on random programs, rules and budgets, on
  one to four cores, and for up to 80,000 samples. For up to 8 flags, each sample that it leaves out
  is run alone in every allowed combination.
- The two machines have to write the same text, on random programs and services, on the
  demonstration, and on services with 20 and 40 flags. They have to choose the same one of several
  equally simple examples, under any budget and limit on jumps that the run stays within, and under
  random narrow rollouts. Several cores have to write what one does.

Other tests limit the work. The general machine's work on two diagrams is bounded by the product of
their sizes. An unreached limit on jumps adds no work to random loops whose branches are independent.
Under random narrow rollouts, a sample's nodes are bounded by what's allowed.
