// Why the weights that are handed down a layer are those of the combinations that go there.
part of weights

// The weight is that of the combinations at one of the overlay's pairs, which is below this level.
spec fn is_weighed(
  weight: Weight,
  place: Int,
  overlay: Overlay,
  a: Partition,
  b: Partition,
  flags: [Example],
  level: Int,
) -> Bool {
  weight.count == count_at(overlay, a, b, flags.size, place)
    and (every c: Combination {
      if overlay.place(a, b, c) == place { weight.simplest <= example_of(c, flags, level + 1) }
    })
    and (weight == weightless or any c: Combination {
      overlay.place(a, b, c) == place and stands_for(c, weight.simplest, flags, level)
    })
}

spec fn count_at(overlay: Overlay, a: Partition, b: Partition, flag_count: Int, place: Int) -> Int {
  count_where(flag_count, c => overlay.place(a, b, c) == place)
}

// It has this example, and no flags on below this level.
spec fn stands_for(c: Combination, example: Int, flags: [Example], level: Int) -> Bool {
  c.flags.size == flags.size
    and example == example_of(c, flags, level + 1)
    and every later, is_on in c.flags { later <= level or not is_on }
}

// How many combinations the first `done` nodes hand down to this place.
spec fn share(above: [Weight], nodes: [Node], done: Int, place: Int) -> Int {
  decreases done

  if done <= 0 or done > min(above.size, nodes.size) { return 0 }
  (half, node) = (above[done - 1].count / 2, nodes[done - 1])
  share(above, nodes, done - 1, place)
    + (if first(node) == place { half } else { 0 })
    + if second(node) == place { half } else { 0 }
}

spec fn is_handed(
  weight: Weight,
  place: Int,
  above: [Weight],
  nodes: [Node],
  flag: Example,
  done: Int,
) -> Bool {
  done <= min(above.size, nodes.size)
    and weight.count == share(above, nodes, done, place)
    and (every i in 0..done {
      (first(nodes[i]) != place or weight.simplest <= above[i].simplest)
        and (second(nodes[i]) != place or weight.simplest <= above[i].simplest + flag)
    })
    and (weight == weightless or any i in 0..done {
      above[i] != weightless
        and ((first(nodes[i]) == place and weight.simplest == above[i].simplest)
          or (second(nodes[i]) == place and weight.simplest == above[i].simplest + flag))
    })
}

// More levels only add to an example, and add nothing if their flags are off.
proof fn example_grows(c: Combination, flags: [Example], from: Int, to: Int) {
  require 0 <= from <= to
  claim example_of(c, flags, from) <= example_of(c, flags, to)
  claim if every level in from..to { not c.is_on(level) } {
    example_of(c, flags, from) == example_of(c, flags, to)
  }

  if from < to { example_grows(c, flags, from, to - 1) }
}

proof fn same_example(c: Combination, d: Combination, flags: [Example], level: Int) {
  require every above in 0..level { c.is_on(above) == d.is_on(above) }
  claim example_of(c, flags, level) == example_of(d, flags, level)

  if level > 0 { same_example(c, d, flags, level - 1) }
}

proof fn weighs_top(
  weight: Weight,
  top: Int,
  overlay: Overlay,
  a: Partition,
  b: Partition,
  flags: [Example],
) {
  require weight.count == 1 << flags.size, weight.simplest == 0
  require every c: Combination { overlay.place(a, b, c) == top }
  claim is_weighed(weight, top, overlay, a, b, flags, -1)

  counts_constant(flags.size, [], c => overlay.place(a, b, c) == top, true)
  prove stands_for(Combination { flags: flags.map(_ => false) }, 0, flags, -1)
}

// One overlay is the other after it has gone past a layer with these nodes.
spec fn is_step(
  nodes: [Node],
  before: Overlay,
  after: Overlay,
  a: Partition,
  b: Partition,
  level: Int,
) -> Bool {
  (every c: Combination {
    from = before.place(a, b, c)
    0 <= from < nodes.size and after.place(a, b, c) == child(nodes[from], c.is_on(level))
  })
    and every c: Combination {
      every d: Combination {
        if differ_only_at(c, d, level) { before.place(a, b, c) == before.place(a, b, d) }
      }
    }
}

// Half of the combinations at a node take each edge.
proof fn counts_edges(
  before: Overlay,
  after: Overlay,
  nodes: [Node],
  a: Partition,
  b: Partition,
  n: Int,
  level: Int,
  from: Int,
  to: Int,
) {
  require is_step(nodes, before, after, a, b, level),
    0 <= level < n <= max_flags,
    0 <= from < nodes.size
  claim count_where(n, c => before.place(a, b, c) == from and after.place(a, b, c) == to)
    == (if first(nodes[from]) == to { count_at(before, a, b, n, from) / 2 } else { 0 })
      + if second(nodes[from]) == to { count_at(before, a, b, n, from) / 2 } else { 0 }

  counts_constant(n, [], _ => false, false)
  counts_halves(
    n,
    [],
    level,
    c => before.place(a, b, c) == from and c.is_on(level),
    _ => false,
    c => before.place(a, b, c) == from,
  )
  counts_halves(
    n,
    [],
    level,
    c => before.place(a, b, c) == from and not c.is_on(level),
    c => before.place(a, b, c) == from,
    _ => false,
  )
  if first(nodes[from]) == to and second(nodes[from]) == to {
    counts_same(
      n,
      [],
      c => before.place(a, b, c) == from and after.place(a, b, c) == to,
      c => before.place(a, b, c) == from,
    )
  } else if first(nodes[from]) == to {
    counts_same(
      n,
      [],
      c => before.place(a, b, c) == from and after.place(a, b, c) == to,
      c => before.place(a, b, c) == from and not c.is_on(level),
    )
  } else if second(nodes[from]) == to {
    counts_same(
      n,
      [],
      c => before.place(a, b, c) == from and after.place(a, b, c) == to,
      c => before.place(a, b, c) == from and c.is_on(level),
    )
  } else {
    counts_constant(n, [], c => before.place(a, b, c) == from and after.place(a, b, c) == to, false)
  }
}

spec fn count_from(
  before: Overlay,
  after: Overlay,
  a: Partition,
  b: Partition,
  n: Int,
  done: Int,
  to: Int,
) -> Int {
  count_where(n, c => before.place(a, b, c) < done and after.place(a, b, c) == to)
}

proof fn counts_share(
  above: [Weight],
  before: Overlay,
  after: Overlay,
  nodes: [Node],
  a: Partition,
  b: Partition,
  n: Int,
  level: Int,
  done: Int,
  to: Int,
) {
  require is_step(nodes, before, after, a, b, level), 0 <= level < n <= max_flags
  require 0 <= done <= nodes.size, above.size == nodes.size
  require every i, weight in above { weight.count == count_at(before, a, b, n, i) }
  claim share(above, nodes, done, to) == count_from(before, after, a, b, n, done, to)

  if done == 0 {
    counts_constant(n, [], c => before.place(a, b, c) < done and after.place(a, b, c) == to, false)
  } else {
    last = done - 1
    counts_share(above, before, after, nodes, a, b, n, level, last, to)
    counts_edges(before, after, nodes, a, b, n, level, last, to)
    counts_add(
      n,
      [],
      c => before.place(a, b, c) < done and after.place(a, b, c) == to,
      c => before.place(a, b, c) < last and after.place(a, b, c) == to,
      c => before.place(a, b, c) == last and after.place(a, b, c) == to,
    )
  }
}

proof fn weighs_below(
  weights: [Weight],
  weight: Weight,
  place: Int,
  nodes: [Node],
  before: Overlay,
  after: Overlay,
  a: Partition,
  b: Partition,
  flags: [Example],
  above: Int,
  level: Int,
) {
  require before.is_below(a, b, above), -1 <= above < level < flags.size <= max_flags
  require weights.size == nodes.size,
    is_handed(weight, place, weights, nodes, flags[level], nodes.size)
  require every i, known in weights { is_weighed(known, i, before, a, b, flags, above) }
  require every c: Combination {
    from = before.place(a, b, c)
    0 <= from < nodes.size and after.place(a, b, c) == child(nodes[from], c.is_on(level))
  }

  claim is_weighed(weight, place, after, a, b, flags, level)

  ignores_later(before, a, b, above, level)
  done = nodes.size
  counts_share(weights, before, after, nodes, a, b, flags.size, level, done, place)
  counts_same(
    flags.size,
    [],
    c => before.place(a, b, c) < done and after.place(a, b, c) == place,
    c => after.place(a, b, c) == place,
  )

  prove every c: Combination {
    example_of(c, flags, above + 1) <= example_of(c, flags, level)
  } by {
    example_grows(c, flags, above + 1, level)
  }

  // An example from above leads along either edge, with this flag off or on.
  prove every c: Combination {
    every i, known in weights {
      if before.place(a, b, c) == i and stands_for(c, known.simplest, flags, above) {
        lit = Combination { flags: c.flags.with_item_at(level, true) }
        after.place(a, b, c) == first(nodes[i])
          and stands_for(c, known.simplest, flags, level)
          and after.place(a, b, lit) == second(nodes[i])
          and stands_for(lit, known.simplest + flags[level], flags, level)
      }
    }
  } by {
    lit = Combination { flags: c.flags.with_item_at(level, true) }
    same_example(c, lit, flags, level)
  }
}

proof fn weighs_bottom(
  weight: Weight,
  place: Int,
  overlay: Overlay,
  a: Partition,
  b: Partition,
  flags: [Example],
  level: Int,
  passes: fn(Combination) -> Bool,
) {
  require is_weighed(weight, place, overlay, a, b, flags, level), -1 <= level < flags.size
  require every c: Combination { passes(c) == (overlay.place(a, b, c) == place) }
  claim weight.is_of(flags, passes)

  counts_same(flags.size, [], passes, c => overlay.place(a, b, c) == place)
}
