// Why an operation on diagrams gives the right set, and leaves the others as they were.
part of diagrams

spec fn are_inverse(levels: [u32], flags: [Flag]) -> Bool {
  levels.size == flags.size
    and (every i, flag in flags { levels.get(flag) is some(level) and level == i + 1 })
    and every flag, level in levels { 1 <= level <= flags.size and flags[level - 1] == flag }
}

spec fn level_of(nodes: [Node], set: Diagram) -> Int { (nodes.get(set.index()) else leaf).level }

spec fn is_live(nodes: [Node], set: Diagram) -> Bool {
  set.index() == 0 or level_of(nodes, set) > 0
}

spec fn is_below(nodes: [Node], set: Diagram, level: Int) -> Bool {
  is_live(nodes, set) and level_of(nodes, set) < level
}

spec fn are_ordered(nodes: [Node], top: Int) -> Bool {
  nodes.size >= 1 and nodes[0].is_free() and every node in nodes {
    node.is_free()
      or (node.level <= top
        and node.off != node.on
        and is_below(nodes, node.off, node.level)
        and is_below(nodes, node.on, node.level))
  }
}

spec fn is_member(nodes: [Node], flags: [Flag], set: Diagram, c: Combination) -> Bool {
  leads_out(nodes, flags, set.index(), c) != set.is_complement()
}

// The way down from this node passes an odd number of complements.
spec fn leads_out(nodes: [Node], flags: [Flag], index: Int, c: Combination) -> Bool {
  decreases (nodes.get(index) else leaf).level

  node = nodes.get(index) else leaf
  if node.is_free() { return false }
  next = if c.is_on(flags.get(node.level - 1) else 0) { node.on } else { node.off }
  level_of(nodes, next) < node.level
    and leads_out(nodes, flags, next.index(), c) != next.is_complement()
}

spec fn are_halves(
  nodes: [Node],
  flags: [Flag],
  set: Diagram,
  level: Int,
  off: Diagram,
  on: Diagram,
) -> Bool {
  is_below(nodes, off, level) and is_below(nodes, on, level) and every c: Combination {
    is_member(nodes, flags, set, c)
      == if c.is_on(flags.get(level - 1) else 0) {
        is_member(nodes, flags, on, c)
      } else {
        is_member(nodes, flags, off, c)
      }
  }
}

spec fn is_right(memo: Memo, nodes: [Node], flags: [Flag]) -> Bool {
  is_live(nodes, memo.a)
    and is_live(nodes, memo.b)
    and is_below(nodes, memo.both, max(level_of(nodes, memo.a), level_of(nodes, memo.b)) + 1)
    and every c: Combination {
      is_member(nodes, flags, memo.both, c)
        == (is_member(nodes, flags, memo.a, c) and is_member(nodes, flags, memo.b, c))
    }
}

spec fn is_chain(nodes: [Node], first: u32, free: [u32]) -> Bool {
  first == (free.last() else 0)
    and (every j in 0..free.size {
      every i in 0..j { free[i] != free[j] }
    })
    and every i, index in free {
      0 < index < nodes.size
        and nodes[index].is_free()
        and nodes[index].next == if i == 0 { 0 } else { free[i - 1] }
    }
}

spec fn Node.is_of(self, level: u32, off: Diagram, on: Diagram) -> Bool {
  @level == level and @off == off and @on == on
}

spec fn is_rechained(before: Node, after: Node) -> Bool {
  after.is_of(before.level, before.off, before.on)
    and if before.is_free() { after.next == before.next } else { true }
}

spec fn is_closed(node: Node, is_needed: [Bool]) -> Bool {
  is_needed.get(node.off.index()) == true and is_needed.get(node.on.index()) == true
}

// Each node that's in use in the first list is at the same place in the second.
spec fn are_among(few: [Node], many: [Node]) -> Bool {
  few.size <= many.size and every i, node in few {
    node.is_free() or many[i].is_of(node.level, node.off, node.on)
  }
}

proof fn same_members(few: [Node], many: [Node], flags: [Flag], top: Int) {
  require are_ordered(few, flags.size), are_among(few, many), many[0].is_free()
  claim every index, node in few {
    if index == 0 or 0 < node.level <= top {
      every c: Combination {
        leads_out(few, flags, index, c) == leads_out(many, flags, index, c)
      }
    }
  }

  if top > 0 { same_members(few, many, flags, top - 1) }
}

proof fn ignores_below(store: Store, flag: Int, top: Int) {
  require top < store.rank_of_flag(flag)
  claim every c: Combination {
    every d: Combination {
      every index in 0..1 << 32 {
        if differ_only_at(c, d, flag) and (store.nodes.get(index) else leaf).level <= top {
          leads_out(store.nodes, store.flags, index, c)
            == leads_out(store.nodes, store.flags, index, d)
        }
      }
    }
  }

  if top > 0 { ignores_below(store, flag, top - 1) }
}
