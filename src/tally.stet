// Turns the sets that a run found into counts and examples.
import big { Nat }
import ./bytecode { Program }
import ./census { Census }
import ./machine { Exploration }

pub data Entry { outcome: Text, count: Nat, example: List<Bool> }

// The commonest outcome comes first.
pub data Tally { entries: List<Entry>, unfinished: Nat }

// `total` is how many combinations are allowed.
pub fn Tally.of(program: Program, found: Exploration, total: Nat) -> Tally {
  var counter = Census.new(found.store, program.flags.size)
  var entries = found.outcomes.map((outcome, set) => {
    Entry {
      outcome: outcome.describe(program),
      count: counter.count(set),
      example: counter.example(set),
    }
  })

  entries.sort_with((a, b) => {
    order = a.count.compare(b.count)
    order > 0 or (order == 0 and a.outcome < b.outcome)
  })

  var unfinished = Nat.zero()
  for set in found.unfinished { unfinished = unfinished.add(counter.count(set)) }

  // Each set was counted by itself, so this catches one that a bug has lost or doubled.
  var sum = copy unfinished
  for entry in entries { sum = sum.add(entry.count) }
  if sum != total { panic("the counts don't add up") }

  Tally { entries, unfinished }
}
