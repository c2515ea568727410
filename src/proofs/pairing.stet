// Why the traced combination is in the overlap of its own two alternatives, and in no other.
part of pairing

spec fn can_overlap(
  lefts: [Alternative],
  rights: [Alternative],
  store: Store,
  is_in: Bool,
) -> Bool {
  divide(lefts, store, is_in)
    and divide(rights, store, is_in)
    and numbers_differ(lefts)
    and numbers_differ(rights)
}

// No two have the same numbers, and any that has the traced combination has its numbers.
spec fn are_some_overlaps(
  found: [Overlap],
  lefts: [Alternative],
  rights: [Alternative],
  store: Store,
) -> Bool {
  every j, overlap in found {
    store.holds(overlap.when)
      and (every i in 0..j {
        found[i].left != overlap.left or found[i].right != overlap.right
      })
      and if store.traces(overlap.when) {
        (any each in lefts { store.traces(each.when) and each.number == overlap.left })
          and any each in rights { store.traces(each.when) and each.number == overlap.right }
      } else {
        true
      }
  }
}

spec fn are_overlaps(
  found: [Overlap],
  lefts: [Alternative],
  rights: [Alternative],
  store: Store,
  is_in: Bool,
) -> Bool {
  are_some_overlaps(found, lefts, rights, store)
    and is_in == any overlap in found { store.traces(overlap.when) }
}

// Each of the alternatives has either been paired with its twin, or is among the rest.
spec fn are_parted(
  found: [Overlap],
  rest: [Alternative],
  alternatives: [Alternative],
  store: Store,
) -> Bool {
  numbers_differ(rest)
    and (every each in rest { alternatives.has(each) })
    and (every twin in found {
      alternatives.has(Alternative { number: twin.left, when: twin.when })
        and every each in rest { each.number != twin.left }
    })
    and every each in alternatives {
      if store.traces(each.when) {
        rest.has(each) or any twin in found { twin.when == each.when }
      }
    }
}

// The leaf is the branch, or is somewhere below it.
spec fn is_under(leaf: Int, branch: Int) -> Bool {
  decreases leaf

  leaf == branch or (leaf > branch >= 1 and is_under(leaf / 2, branch))
}

proof fn is_under_one_child(leaf: Int, branch: Int) {
  require leaf > branch >= 1
  claim Int(is_under(leaf, branch))
    == Int(is_under(leaf, 2 * branch)) + Int(is_under(leaf, 2 * branch + 1))

  if leaf / 2 > branch { is_under_one_child(leaf / 2, branch) }
}

proof fn splits_in_two(branch: Int, count: Int) {
  require 1 <= branch < count
  claim every i in 0..count {
    Int(is_under(count + i, branch))
      == Int(is_under(count + i, 2 * branch)) + Int(is_under(count + i, 2 * branch + 1))
  } by {
    is_under_one_child(count + i, branch)
  }
}

proof fn is_under_root(leaf: Int) {
  require leaf >= 1
  claim is_under(leaf, 1)

  if leaf > 1 { is_under_root(leaf / 2) }
}

proof fn all_are_under_root(count: Int) {
  claim every i in 0..count { is_under(count + i, 1) } by { is_under_root(count + i) }
}

spec fn is_traced_under(branch: Int, alternatives: [Alternative], store: Store) -> Bool {
  any i, each in alternatives {
    store.traces(each.when) and is_under(alternatives.size + i, branch)
  }
}

spec fn are_unions(
  unions: [Diagram],
  start: Int,
  alternatives: [Alternative],
  store: Store,
) -> Bool {
  unions.size == 2 * alternatives.size and every branch, set in unions {
    if branch >= start {
      store.holds(set) and store.traces(set) == is_traced_under(branch, alternatives, store)
    }
  }
}

spec fn Finder.is_sound(self, store: Store) -> Bool {
  numbers_differ(@alternatives)
    and (every each in @alternatives { store.holds(each.when) })
    and are_unions(@unions, 2, @alternatives, store)
}

// What's been added is a share for some of the alternatives under the branch, each at most once.
spec fn are_shares(
  before: [Overlap],
  found: [Overlap],
  left: Int,
  is_in: Bool,
  branch: Int,
  alternatives: [Alternative],
  store: Store,
) -> Bool {
  before.size <= found.size
    and (every j, overlap in before { identical(found[j], overlap) })
    and is_in == (any j in before.size..found.size { store.traces(found[j].when) })
    and every j in before.size..found.size {
      share = found[j]
      share.left == left
        and store.holds(share.when)
        and (every i in before.size..j { found[i].right != share.right })
        and any i, each in alternatives {
          each.number == share.right
            and is_under(alternatives.size + i, branch)
            and (store.traces(each.when) or not store.traces(share.when))
        }
    }
}

// The traced combination is among the pieces or the faults, whichever has its answer.
spec fn are_sorted(
  pieces: [Alternative],
  faulty: [(Fault, Diagram)],
  answer: Answer,
  is_in: Bool,
  store: Store,
) -> Bool {
  (every piece in pieces {
    store.holds(piece.when) and (not store.traces(piece.when) or answer == :number(piece.number))
  })
    and (every (fault, when) in faulty {
      store.holds(when) and (not store.traces(when) or answer == :fault(fault))
    })
    and is_in
      == ((any piece in pieces { store.traces(piece.when) })
        or any (_, when) in faulty { store.traces(when) })
}

// It has left the survivors if it has one of these faults.
spec fn are_dropped(
  survivors: Diagram,
  faults: [(Fault, Diagram)],
  tried: [Fault],
  answer: Answer,
  is_in: Bool,
  store: Store,
) -> Bool {
  has_left = is_in and answer is :fault(fault) and tried.has(fault)
  store.traces(survivors) == (is_in and not has_left)
    and (not has_left or any (fault, _) in faults { answer == :fault(fault) })
    and every j, (fault, when) in faults {
      tried.has(fault)
        and store.holds(when)
        and store.traces(when) == (is_in and answer == :fault(fault))
        and every i in 0..j { faults[i].0 != fault }
    }
}
