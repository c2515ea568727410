// Allowed combinations that end badly for one sample, and so may be causes.
import ./allowed
import ./bytecode { Flag }
import ./census { Census }
import ./combination { Combination }
import ./diagrams { Diagram, Store, nothing }
import ./machine { Exploration }
import ./rollout { Rollout, Rule, has_all_on }

// The simplest comes first. Any that's left out has at least as many flags on as the last.
pub data Suspects { found: List<List<Bool>> = [], rest: Rest = :cleared }

// What's known of those that are left out.
pub type Rest =
  | cleared  // Each has all the flags of a suspect on, or of a cause that was known.
  | unexamined
  | over_budget

// Asks for up to `wanted` suspects. Each is the simplest that doesn't have all the flags of a known
// cause on, nor those of an earlier suspect.
pub data Search { known: List<List<Bool>>, wanted: Size }

// What a sample's table shows, which is its simplest bad example if it has any.
pub fn Suspects.starting_with(take simplest: List<Bool>?) -> Suspects {
  if take simplest is some(flags) {
    Suspects { found: [flags], rest: :unexamined }
  } else {
    Suspects {}
  }
}

// Whether a sample's table shows that it can't end badly. An unfinished one never does.
pub fn Suspects.is_all_clear(self) -> Bool { @found.is_empty() and @rest is :cleared }

// The general machine's. Like the one-pass machine, it prefers to leave off a flag that's used
// later.
pub fn first(run: Exploration, rollout: Rollout, flags_by_first_use: [Flag]) -> Suspects {
  if not run.unfinished.is_empty() { return Suspects { rest: :over_budget } }

  var counter = Census.new(run.store, flags_by_first_use.size), examples = List<List<Bool>>()
  for outcome, set in run.outcomes {
    if rollout.is_bad(outcome) { examples.push(counter.example(set)) }
  }

  Suspects.starting_with(examples.min_by(flags => {
    (flags.count(is_on => is_on), flags_by_first_use.reversed().map(flag => flags[flag]))
  }))
}

// The general machine's answer to a search.
pub fn seek(take run: Exploration, rollout: Rollout, search: Search) -> Suspects {
  proved require run.holds_outcomes()

  if not run.unfinished.is_empty() { return Suspects { rest: :over_budget } }

  sets = run.outcomes.filter_map((outcome, set) => if rollout.is_bad(outcome) {
    some(set)
  } else {
    none
  })

  var store = take run.store, found = List<List<Bool>>()
  rest = add_simplest(edit store, sets, search, edit found) catch _ { :over_budget }
  Suspects { found, rest }
}

spec fn is_covered(c: Combination, causes: [List<Bool>], count: Int) -> Bool {
  any i, cause in causes { i < count and has_all_on(c, cause) }
}

// It's in one of the sets, and no known cause covers it.
spec fn is_open(c: Combination, store: Store, sets: [Diagram], search: Search) -> Bool {
  (any set in sets { store.has(set, c) }) and not is_covered(c, search.known, search.known.size)
}

// Each is open and not covered by an earlier one, and no such combination has fewer flags on.
spec fn are_simplest(found: [List<Bool>], store: Store, sets: [Diagram], search: Search) -> Bool {
  every i, flags in found {
    is_open(Combination { flags }, store, sets, search)
      and not is_covered(Combination { flags }, found, i)
      and every c: Combination {
        if is_open(c, store, sets, search) and not is_covered(c, found, i) {
          flags.count_of(true) <= c.flags.count_of(true)
        }
      }
  }
}

fn add_simplest(
  edit store: Store,
  sets: [Diagram],
  search: Search,
  edit found: List<List<Bool>>,
) -> Rest {
  proved require found.is_empty() and every set in sets { store.holds(set) }
  claim are_simplest(found, old store, sets, search)
  claim if succeeds and result is :cleared {
    every c: Combination {
      if is_open(c, old store, sets, search) { is_covered(c, found, found.size) }
    }
  }

  store.collect(sets)
  var left = store.union_of(sets, set => set)
  for done, cause in search.known {
    invariant store.holds(left) and every c: Combination {
      store.has(left, c)
        == ((any set in sets { (old store).has(set, c) }) and not is_covered(c, search.known, done))
    }

    left = allowed.without(edit store, left, Rule.against(cause))
  }

  while left != nothing {
    invariant are_simplest(found, old store, sets, search)
    invariant store.holds(left) and every c: Combination {
      store.has(left, c)
        == (is_open(c, old store, sets, search) and not is_covered(c, found, found.size))
    }

    var counter = Census.new(store, store.flag_count())
    suspect = counter.example(left)
    found.push(suspect)
    if found.size >= search.wanted { return :unexamined }
    left = allowed.without(edit store, left, Rule.against(suspect))
  }

  :cleared
}
