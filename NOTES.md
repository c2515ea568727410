# Notes

## Rules that must always hold
Without `--rollout`, every combination is allowed.
1. Every allowed combination of flags is counted under exactly one outcome, the one it gets when run
   alone, so the counts add up exactly. No other is counted, or shown as an example or a cause.
2. Each example and each cause really ends as its line says.
3. A register never holds two alternatives with the same value.
4. Branches rejoin at the first instruction that they share, wherever it is in the file. In a loop
   they rejoin in each round, and those that leave wait until all have left.
5. The diagrams never hold more nodes than the budget. If they need more, the command says so, and
   claims nothing about the combinations that it hasn't finished.
6. Arithmetic is exact, or the run ends in a fault. It never wraps.
7. A sample's report is the one that it gets in a file of its own, and the output is the same on any
   number of cores. Apart from `--stats`, a finished report is the same from either machine.
8. PASS means that no allowed combination ends badly for any sample.
9. If the list of causes is whole, every allowed combination that ends badly has all the flags of
   some cause on.
10. With `--brief`, each sample that's run is either printed, exactly as it is without, or counted as
    left out, and never both. It's left out just if it was finished and its table has no bad row.
    The verdict, the causes and the exit code are the same as without it.
11. No option or file that's given is silently dropped, and no comment hides the line after it.
12. Exit 0, 1 or 3 means that the whole report was written.

## Other rules
### Reports
- Outcomes are listed commonest first, and those with equal counts in the order of their text.
- The same fault on two lines is two outcomes.
- Every declared flag doubles the combinations, even if the program never reads it.
- If several examples have equally few flags on, any one may be shown, but always the same one.
- In `--stats`, the one-pass machine's nodes are an upper bound, and its instructions may include
  some that no combination reaches.

### The budget
- Each sample has the whole budget, and one that outgrows it doesn't stop the next. It's only
  INCOMPLETE if neither machine can finish it from a fresh start, and then the general one's
  findings are listed.
- Nodes that are no longer needed don't count against the budget, but those that one instruction or
  one join makes along the way do. So do all the alternatives of a register that a waiting branch
  may still read, even those of other combinations.
- The diagram of a rollout's rules counts against each sample's budget too.
- Rules that don't fit give UNKNOWN even if they would have turned out to allow nothing.
- `--alone` makes no diagrams, so it keeps to any `--budget`, and gives no warning about it.

### Causes
- The search for causes has the whole budget for each sample, and never changes a table. `--stats`
  leaves its work out.
- Where causes tie for the last places, those of earlier samples are listed, on any budget that the
  search is within.
- If the search outgrows the budget, no cause that's left out has fewer flags than one that's listed.

### Files and options
- Every file is UTF-8. Its first stray CR is reported ahead of any mistake in its lines.
- A program's last instruction has to be `return` or `jump`.
- A file of samples needs at least one, and their names have to differ. With no file, the one sample
  is called `main`.
- A `never` line's flags are one word, so a space after a comma is refused. A line may be repeated,
  and the order of the lines changes nothing.
- `bad` may name a `return` that nothing reaches.
- An option is refused the second time even if it takes no value, or has the same one. Only `-h`
  isn't, and prints the help.
