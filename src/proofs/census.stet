// Why a set's count and example follow from those of its halves.
part of census

spec fn is_right(summary: Summary, store: Store, set: Diagram) -> Bool {
  store.holds(set)
    and summary.count.value() == size_of(store, set)
    and (if set == nothing {
      summary.fewest_on > store.flag_count()
    } else {
      0 <= summary.fewest_on <= store.rank(set)
    })
    and every c: Combination {
      if store.has(set, c) { summary.fewest_on <= c.flags.count_of(true) }
    }
}

spec fn has_halves(summaries: Map<Diagram, Summary>, store: Store, set: Diagram) -> Bool {
  asked = store.first_question(set) else return true
  summaries.get(set) is some(whole)
    and summaries.get(asked.off) is some(off)
    and summaries.get(asked.on) is some(on)
    and whole.fewest_on == min(off.fewest_on, on.fewest_on + 1)
}

// It has the same answers as `flags` to the questions above this rank.
spec fn agrees_above(c: Combination, flags: [Bool], store: Store, rank: Int) -> Bool {
  every flag, is_on in flags {
    if store.rank_of_flag(flag) > rank { c.is_on(flag) == is_on }
  }
}

proof fn size_of_constant(store: Store, set: Diagram) {
  require set == nothing or set == everything
  claim size_of(store, set) == if set == everything { 1 << store.flag_count() } else { 0 }

  counts_constant(store.flag_count(), [], c => store.has(set, c), set == everything)
}

proof fn halves_make_whole(
  store: Store,
  set: Diagram,
  asked: Question,
  off: Summary,
  on: Summary,
  whole: Summary,
) {
  require store.holds(set), store.is_answered(set, asked)
  require is_right(off, store, asked.off), is_right(on, store, asked.on)
  require whole.count.value() == (off.count.value() + on.count.value()) / 2
  require whole.fewest_on == min(off.fewest_on, on.fewest_on + 1)
  claim is_right(whole, store, set)

  // Neither half depends on the flag.
  ignores_higher(store, asked.off, asked.flag)
  ignores_higher(store, asked.on, asked.flag)
  counts_halves(
    store.flag_count(),
    [],
    asked.flag,
    c => store.has(set, c),
    c => store.has(asked.off, c),
    c => store.has(asked.on, c),
  )

  // A member that has the flag on is still in that half with one flag fewer.
  prove every c: Combination {
    if c.is_on(asked.flag) and store.has(asked.on, c) { on.fewest_on < c.flags.count_of(true) }
  } by {
    fewer = Combination { flags: c.flags.with_item_at(asked.flag, false) }
    prove differ_only_at(c, fewer, asked.flag) and store.has(asked.on, fewer)
  }
}

proof fn doubles(times: Int) {
  require times >= 0
  claim power(2, times) == 1 << times

  if times > 0 { doubles(times - 1) }
}
