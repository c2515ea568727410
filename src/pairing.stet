// Operations on several values at once, which have to find the alternatives that occur together.
part proofs/pairing

import ./arithmetic { Answer, Fault, Operator }
import ./diagrams { Diagram, Store, nothing }
import ./value { Alternative, Value, all_say, divide, numbers_differ, outlasts_operation }

pub data Computed {
  value: Value?,  // It's none if there are no survivors.
  survivors: Diagram,
  faults: List<(Fault, Diagram)>,
}

// It has the traced combination just if `is_in`, and then just where this answer belongs.
pub spec fn Computed.is_of(self, answer: Answer, is_in: Bool, store: Store) -> Bool {
  store.holds(@survivors)
    and store.traces(@survivors) == (is_in and answer is :number(_))
    and (if @value is some(held) { held.is_sound(store, store.traces(@survivors)) } else { true })
    and (if is_in and answer is :number(number) {
      @value is some(held) and held.at(store) == number
    } else {
      true
    })
    and (if is_in and answer is :fault(fault) {
      any (listed, _) in @faults { listed == fault }
    } else {
      true
    })
    and every j, (fault, when) in @faults {
      store.holds(when)
        and store.traces(when) == (is_in and answer == :fault(fault))
        and every i in 0..j { @faults[i].0 != fault }
    }
}

pub fn compute(
  edit store: Store,
  operator: Operator,
  a: Value,
  b: Value,
  set: Diagram,
) -> Computed {
  proved require store.holds(set)
    and a.is_sound(store, store.traces(set))
    and b.is_sound(store, store.traces(set))
  claim store.keeps_all(old store)
  claim if succeeds {
    result.is_of(operator.apply(a.at(old store), b.at(old store)), store.traces(set), store)
  }

  if a is :same(x) and b is :same(y) and operator.apply(x, y) is :number(number) {
    return Computed { value: :same(number), survivors: set, faults: [] }
  }

  spec answer = operator.apply(a.at(store), b.at(store))
  lefts = a.within(edit store, set)
  rights = b.within(edit store, set)
  var pieces = List<Alternative>(), faulty = List<(Fault, Diagram)>()
  found = overlaps(edit store, lefts, rights, proof_only(store.traces(set)))
  for done, overlap in found {
    invariant are_sorted(
      pieces,
      faulty,
      answer,
      any i in 0..done { store.traces(found[i].when) },
      store,
    )

    match operator.apply(overlap.left, overlap.right) {
      :number(number) => pieces.push(Alternative { number, when: overlap.when })
      :fault(fault) => faulty.push((fault, overlap.when))
    }
  }

  spec sorted = store
  var survivors = set, faults = List<(Fault, Diagram)>()
  for done, fault in Fault.all {
    invariant store.keeps_all(sorted) and store.holds(survivors)
    invariant are_dropped(survivors, faults, Fault.all[..done], answer, store.traces(set), store)

    parts = faulty.filter(part => part.0 == fault)
    if parts.is_empty() { continue }
    when = store.union_of(parts, part => part.1)
    prove store.traces(when) == (store.traces(set) and answer == :fault(fault))
    faults.push((fault, when))
    survivors = store.difference(survivors, when)
  }

  if pieces.is_empty() { return Computed { value: none, survivors, faults } }
  Computed { value: value.of_pieces(edit store, pieces, survivors), survivors, faults }
}

// One number from each of several values, and the combinations in which they occur together.
pub data Row { numbers: List<Int>, when: Diagram }

// No two have the same numbers, and the traced combination is in just the one with these, if
// `is_in`.
pub spec fn are_rows_of(found: [Row], numbers: [Int], is_in: Bool, store: Store) -> Bool {
  is_in == (any row in found { store.traces(row.when) }) and every j, row in found {
    store.holds(row.when)
      and row.numbers.size == numbers.size
      and (row.numbers == numbers or not store.traces(row.when))
      and every i in 0..j { found[i].numbers != row.numbers }
  }
}

pub fn rows(edit store: Store, values: [Value], set: Diagram) -> List<Row> {
  proved require store.holds(set)
    and every column in values { column.is_sound(store, store.traces(set)) }
  claim store.keeps_all(old store)
  claim if succeeds {
    are_rows_of(result, values.map(column => column.at(old store)), store.traces(set), store)
  }

  spec (numbers, is_in) = (values.map(column => column.at(store)), store.traces(set))
  var found: List<Row> = [Row { numbers: [], when: set }]
  for done, column in values {
    invariant store.keeps_all(old store) and are_rows_of(found, numbers[..done], is_in, store)

    proof outlasts_operation(column, old store, store)
    alternatives = column.within(edit store, set)
    found =
      extended(edit store, found, alternatives, proof_only(numbers[..done + 1]), proof_only(is_in))
  }

  found
}

// Adds a number to the rows. `numbers` and `is_in` are as for `are_rows_of`.
fn extended(
  edit store: Store,
  shorter: [Row],
  alternatives: [Alternative],
  numbers: ProofOnly<List<Int>>,
  is_in: ProofOnly<Bool>,
) -> List<Row> {
  proved require numbers.size >= 1
    and are_rows_of(shorter, numbers[..numbers.size - 1], is_in, store)
  proved require divide(alternatives, store, is_in) and numbers_differ(alternatives)
  proved require all_say(alternatives, store, numbers[numbers.size - 1])
  claim store.keeps_all(old store) and if succeeds { are_rows_of(result, numbers, is_in, store) }

  positions = List.filled_by(shorter.size, i => Alternative { number: i, when: shorter[i].when })
  overlaps(edit store, positions, alternatives, is_in).map(overlap => {
    Row { numbers: shorter[overlap.left].numbers + [overlap.right], when: overlap.when }
  })
}

// A number from each of two values, and the combinations in which they occur together.
type Overlap { left: Int, right: Int, when: Diagram }

// Both lists have to divide up the same set, which has the traced combination if `is_in`.
fn overlaps(
  edit store: Store,
  lefts: [Alternative],
  rights: [Alternative],
  is_in: ProofOnly<Bool>,
) -> List<Overlap> {
  proved require can_overlap(lefts, rights, store, is_in)
  claim store.keeps_all(old store)
    and if succeeds { are_overlaps(result, lefts, rights, store, is_in) }

  if lefts.size >= rights.size { return overlaps_with_fewer(edit store, lefts, rights, is_in) }
  overlaps_with_fewer(edit store, rights, lefts, is_in)
    .map(each => Overlap { left: each.right, right: each.left, when: each.when })
}

fn overlaps_with_fewer(
  edit store: Store,
  more: [Alternative],
  fewer: [Alternative],
  is_in: ProofOnly<Bool>,
) -> List<Overlap> {
  proved require can_overlap(more, fewer, store, is_in)
  claim store.keeps_all(old store)
    and if succeeds { are_overlaps(result, more, fewer, store, is_in) }

  if fewer is [only] {
    return more.map(each => Overlap { left: each.number, right: only.number, when: each.when })
  }

  // A value that was computed from another often has the very same sets, which need no search.
  var unpaired = Map.of(fewer, each => (each.when, each.number)), rest = List<Alternative>()
  var found = List<Overlap>()
  for done, each in more {
    invariant are_some_overlaps(found, more, fewer, store)
      and are_parted(found, rest, more[..done], store)
    invariant every when, number in unpaired { fewer.has(Alternative { number, when }) }
    invariant every other in fewer {
      unpaired.has(other.when) or any twin in found { twin.when == other.when }
    }

    if unpaired.swap_remove(each.when) is some(twin) {
      found.push(Overlap { left: each.number, right: twin, when: each.when })
    } else {
      rest.push(each)
    }
  }

  // Taking away the same sets from both lists leaves them dividing up the same set.
  candidates = fewer.filter(each => unpaired.has(each.when))
  prove every each in rest {
    if store.traces(each.when) {
      any other in candidates { store.traces(other.when) }
    }
  }

  finder = Finder.new(edit store, candidates)
  for done, each in rest {
    invariant store.keeps_all(old store) and finder.is_sound(store)
    invariant are_some_overlaps(found, more, fewer, store)
    invariant every overlap in found {
      every i in done..rest.size { overlap.left != rest[i].number }
    }

    invariant if is_in {
      (any overlap in found { store.traces(overlap.when) })
        or any i in done..rest.size { store.traces(rest[i].when) }
    }

    proof all_are_under_root(candidates.size)
    finder.divide(edit store, each.number, each.when, edit found)
  }

  found
}

// Finds the alternatives that meet a set without trying them all. Two values that depend on the
// same flags can each have a million alternatives, and only a million pairs that occur.
//
// It's a binary tree of unions. The root is 1, the children of i are 2i and 2i + 1, and the second
// half of the list has the alternatives' own sets.
type Finder { alternatives: [Alternative], unions: List<Diagram> }

fn Finder.new(edit store: Store, alternatives: [Alternative]) -> Finder {
  proved require numbers_differ(alternatives)
    and every each in alternatives { store.holds(each.when) }
  claim store.keeps_all(old store)
  claim if succeeds {
    result.alternatives == alternatives and result.is_sound(store)
  }

  var unions = List.filled(alternatives.size, nothing) + alternatives.map(each => each.when)

  // The root's union is never looked at.
  for i in reverse 2..alternatives.size {
    invariant store.keeps_all(old store) and are_unions(unions, i, alternatives, store)

    proof splits_in_two(i, alternatives.size)
    unions[i] = store.union(unions[2 * i], unions[2 * i + 1])
  }

  Finder { alternatives, unions }
}

// Adds each alternative's share of the set, which has to be within the union at `branch`.
fn Finder.divide(
  self,
  edit store: Store,
  left: Int,
  set: Diagram,
  edit found: List<Overlap>,
  branch: Size = 1,
) {
  proved require @is_sound(store) and store.holds(set) and branch >= 1
  proved require if store.traces(set) { is_traced_under(branch, @alternatives, store) }
  claim store.keeps_all(old store)
  claim if succeeds {
    are_shares(old found, found, left, store.traces(set), branch, @alternatives, store)
  }

  if branch >= @alternatives.size {
    right = @alternatives[branch - @alternatives.size].number
    return found.push(Overlap { left, right, when: set })
  }

  proof splits_in_two(branch, @alternatives.size)
  first = store.intersection(set, @unions[2 * branch])
  prove @is_sound(store)  // Without these two steps, the proof needs a long search.
  if first != nothing { @divide(edit store, left, first, edit found, 2 * branch) }
  prove @is_sound(store)
  if first == set { return }
  second = if first == nothing { set } else { store.intersection(set, @unions[2 * branch + 1]) }
  @divide(edit store, left, second, edit found, 2 * branch + 1)
}
