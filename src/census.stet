// Counts the combinations in a set and picks an example, in time that depends on the diagram's
// size.
import big { Nat }
import ./diagrams { Diagram, Store, everything, nothing }

type Summary {
  count: Nat,
  fewest_on: Int,  // The fewest flags that any member has on.
}

// Remembers each part that it has seen, since the sets of one run share most of their nodes.
pub type Census { store: read Store, flag_count: Size, summaries: Map<Diagram, Summary> }

pub fn Census.new(store: Store, flag_count: Size) -> Census {
  summaries = Map.of_pairs([
    // With more flags on than there are, it loses to any set that has a member.
    (nothing, Summary { count: Nat.zero(), fewest_on: flag_count + 1 }),
    (everything, Summary { count: combination_count(flag_count), fewest_on: 0 }),
  ])

  Census { store, flag_count, summaries }
}

pub fn combination_count(flag_count: Size) -> Nat { Nat.from_u64(1).shl(flag_count) }

pub fn Census.count(edit self, set: Diagram) -> Nat {
  @summarize(set)
  @summaries[set].count
}

// Returns a member with as few flags on as any, which is the easiest to reproduce and to explain.
pub fn Census.example(edit self, set: Diagram) -> List<Bool> {
  require set != nothing

  @summarize(set)
  var flags = List.filled(@flag_count, false), rest = set
  while @store.question(rest) is some(question) {
    is_on = @summaries[question.off].fewest_on > @summaries[rest].fewest_on
    flags[question.flag] = is_on
    rest = if is_on { question.on } else { question.off }
  }

  flags
}

fn Census.summarize(edit self, set: Diagram) {
  if @summaries.has(set) { return }
  question = @store.question(set) else panic("a census starts with both constant sets")
  @summarize(question.off)
  @summarize(question.on)
  off = @summaries[question.off]
  on = @summaries[question.on]

  // Neither half depends on the flag, so just half of each one's members have it the right way.
  count = off.count.add(on.count).shr(1)
  fewest_on = min(off.fewest_on, on.fewest_on + 1)
  @summaries[set] = Summary { count, fewest_on }
}
