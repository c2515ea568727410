// Allowed combinations that end badly for one sample, and so may be causes.
import ./bytecode { Flag }
import ./census { Census }
import ./machine { Exploration }
import ./rollout { Rollout }

// The simplest comes first. Any that's left out has at least as many flags on as the last.
pub data Suspects { found: List<List<Bool>> = [], rest: Rest = :cleared }

// What's known of those that are left out.
pub type Rest =
  | cleared  // Each has all the flags of a suspect on, or of a cause that was known.
  | unexamined
  | over_budget

// What a sample's table shows, which is its simplest bad example if it has any.
pub fn Suspects.starting_with(take simplest: List<Bool>?) -> Suspects {
  if take simplest is some(flags) {
    Suspects { found: [flags], rest: :unexamined }
  } else {
    Suspects {}
  }
}

// The general machine's. Like the one-pass machine, it prefers to leave off a flag that's used
// later.
pub fn first(run: Exploration, rollout: Rollout, flags_by_first_use: [Flag]) -> Suspects {
  if not run.unfinished.is_empty() { return Suspects { rest: :over_budget } }

  var counter = Census.new(run.store, flags_by_first_use.size), examples = List<List<Bool>>()
  for outcome, set in run.outcomes {
    if rollout.is_bad(outcome) { examples.push(counter.example(set)) }
  }

  Suspects.starting_with(examples.min_by(flags => {
    (flags.count(is_on => is_on), flags_by_first_use.reversed().map(flag => flags[flag]))
  }))
}
