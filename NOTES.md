# Notes

## Open questions
- **May a register's labels share one diagram?** SPEC.md has each alternative labeled by a binary
  decision diagram. For speed, the one-pass machine keeps one diagram for each register, with the
  alternatives as its leaves, so an alternative's label is the paths that lead to its leaf. That's
  taken to be the same method. The general machine still has a separate diagram for each.
- **Which bytecode?** SPEC.md names no format. The command reads a register bytecode of its own,
  written as text with one instruction on each line, and has no binary form.
- **What is the outcome of a combination that never ends?** SPEC.md gives each combination exactly
  one outcome. So a run that takes more backward jumps than a limit, which the user can set, has
  "too many backward jumps" as its outcome, alone or together.
- **Should the budget also limit memory or time?** SPEC.md only gives the diagrams a budget, so it
  counts their nodes. A short program can then use far more memory than that suggests, or run for
  minutes, with no report (README.md has figures). The alternative is to count alternatives and
  working space too, which would make some samples INCOMPLETE that are finished today.

## Rules that must always hold
1. Every combination of flags is counted under exactly one outcome, the one it gets when run alone.
2. The counts add up to the number of combinations, exactly.
3. The example beside an outcome really leads to it.
4. A register never holds two alternatives with the same value.
5. Branches rejoin at the first instruction that they share, wherever it is in the file.
6. The diagrams never hold more nodes than the budget. If they need more, the command says so, and
   claims nothing about the combinations that it hasn't finished.
7. Arithmetic is exact, or the run ends in a fault. It never wraps.

## Other rules
- Outcomes are listed commonest first, and those with equal counts in the order of their text.
- The same fault on two lines is two outcomes.
- Every declared flag doubles the combinations, even if the program never reads it.
- If several examples have equally few flags on, any one may be shown, but always the same one.
- In a loop, branches rejoin in each round, and those that leave wait until all have left.
- Each sample has the whole budget, and one that outgrows it doesn't stop the next. It's only
  INCOMPLETE if neither machine can finish it from a fresh start, and then the general one's
  findings are listed. So its report is the one that it gets in a file of its own.
- The report is the same on any number of cores, and from either machine, apart from `--stats`.
- `--stats` describes the machine that wrote the report, and doesn't depend on earlier samples. The
  one-pass machine's nodes are an upper bound, and its instructions may include some that no
  combination reaches.
- Nodes that are no longer needed don't count against the budget, but those that one instruction or
  one join makes along the way do. So do all the alternatives of a register that a waiting branch
  may still read, even those of other combinations.
- Both files are UTF-8, and a line ends at LF or CR LF. A CR by itself doesn't end a comment.
- A program's last instruction has to be `return` or `jump`.
- A file of samples needs at least one, and their names have to differ. With no file, the one sample
  is called `main`.
