// Counts the combinations in a set and picks an example, in time that depends on the diagram's
// size.
part proofs/census

import big { Nat, power }
import ./combination { Combination }
import ./counting { count_where, counts_constant, counts_halves, differ_only_at }
import ./diagrams { Diagram, Question, Store, everything, ignores_higher, nothing }

type Summary {
  count: Nat,
  fewest_on: Int,  // The fewest flags that any member has on.
}

// Remembers each part that it has seen, since the sets of one run share most of their nodes.
pub type Census {
  pub readonly store: read Store,
  flag_count: Size,
  summaries: Map<Diagram, Summary>,
}
  claim every method { identical(@store, old @store) }
  claim @flag_count == @store.flag_count()
    and @summaries.has(nothing)
    and @summaries.has(everything)
  claim every set, summary in @summaries { is_right(summary, @store, set) }
  claim every set, _ in @summaries { has_halves(@summaries, @store, set) }

// How many combinations are in the set.
pub spec fn size_of(store: Store, set: Diagram) -> Int {
  count_where(store.flag_count(), c => store.has(set, c))
}

// It's in the set, and no member has fewer flags on.
pub spec fn is_simplest(flags: [Bool], store: Store, set: Diagram) -> Bool {
  flags.size == store.flag_count()
    and store.has(set, Combination { flags })
    and every c: Combination {
      if store.has(set, c) { flags.count_of(true) <= c.flags.count_of(true) }
    }
}

pub fn Census.new(store: Store, flag_count: Size) -> Census {
  require flag_count == store.flag_count()
  claim identical(result.store, store)

  // The two that it starts with have no members, and all of them.
  proof size_of_constant(store, nothing)
  proof size_of_constant(store, everything)
  summaries = Map.of_pairs([
    // With more flags on than there are, it loses to any set that has a member.
    (nothing, Summary { count: Nat.zero(), fewest_on: flag_count + 1 }),
    (everything, Summary { count: combination_count(flag_count), fewest_on: 0 }),
  ])

  Census { store, flag_count, summaries }
}

pub fn combination_count(flag_count: Size) -> Nat {
  claim result.value() == 1 << flag_count

  proof doubles(flag_count)
  Nat.from_u64(1).shl(flag_count)
}

pub fn Census.count(edit self, set: Diagram) -> Nat {
  claim result.value() == size_of(@store, set)

  @summarize(set)
  @summaries[set].count
}

// Returns a member with as few flags on as any, which is the easiest to reproduce and to explain.
pub fn Census.example(edit self, set: Diagram) -> List<Bool> {
  require set != nothing
  claim is_simplest(result, @store, set)

  @summarize(set)
  var flags = List.filled(@flag_count, false), rest = set
  while @store.question(rest) is some(question) {
    invariant flags.size == @flag_count and rest != nothing and @summaries.has(rest)
    invariant flags.count_of(true) + @summaries[rest].fewest_on == @summaries[set].fewest_on
    invariant every flag, is_on in flags {
      if is_on { @store.rank_of_flag(flag) > @store.rank(rest) }
    }

    invariant every c: Combination {
      if agrees_above(c, flags, @store, @store.rank(rest)) {
        @store.has(set, c) == @store.has(rest, c)
      }
    }

    is_on = @summaries[question.off].fewest_on > @summaries[rest].fewest_on
    flags[question.flag] = is_on
    rest = if is_on { question.on } else { question.off }
  }

  flags
}

fn Census.summarize(edit self, set: Diagram) {
  claim @summaries.has(set) and every known, _ in old @summaries { @summaries.has(known) }

  if @summaries.has(set) { return }
  question = @store.question(set) else panic("a census starts with both constant sets")
  @summarize(question.off)
  @summarize(question.on)
  off = @summaries[question.off]
  on = @summaries[question.on]

  // Neither half depends on the flag, so just half of each one's members have it the right way.
  count = off.count.add(on.count).shr(1)
  fewest_on = min(off.fewest_on, on.fewest_on + 1)
  summary = Summary { count, fewest_on }
  proof halves_make_whole(@store, set, question, off, on, summary)
  @summaries[set] = summary
}
