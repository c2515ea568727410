// Operations on several values at once, which have to find the alternatives that occur together.
import ./arithmetic { Fault, Operator }
import ./diagrams { Diagram, Store, nothing }
import ./value { Alternative, Value }

pub data Computed {
  value: Value?,  // It's none if there are no survivors.
  survivors: Diagram,
  faults: List<(Fault, Diagram)>,
}

pub fn compute(
  edit store: Store,
  operator: Operator,
  a: Value,
  b: Value,
  set: Diagram,
) -> Computed {
  if a is :same(x) and b is :same(y) and operator.apply(x, y) is :number(number) {
    return Computed { value: :same(number), survivors: set, faults: [] }
  }

  lefts = a.within(edit store, set)
  rights = b.within(edit store, set)
  var pieces = List<Alternative>(), faulty = List<(Fault, Diagram)>()
  each_overlap(edit store, lefts, rights, (x, y, when) => {
    match operator.apply(x, y) {
      :number(number) => pieces.push(Alternative { number, when })
      :fault(fault) => faulty.push((fault, when))
    }
  })

  var survivors = set, faults = List<(Fault, Diagram)>()
  for fault, parts in faulty.group_by(part => part.0) {
    when = store.union_of(parts, part => part.1)
    faults.push((fault, when))
    survivors = store.difference(survivors, when)
  }

  if pieces.is_empty() { return Computed { value: none, survivors, faults } }
  Computed { value: value.of_pieces(edit store, pieces, survivors), survivors, faults }
}

// One number from each of several values, and the combinations in which they occur together.
pub data Row { numbers: List<Int>, when: Diagram }

pub fn rows(edit store: Store, values: [Value], set: Diagram) -> List<Row> {
  var found: List<Row> = [Row { numbers: [], when: set }]
  for column in values {
    positions = List.filled_by(found.size, i => Alternative { number: i, when: found[i].when })
    alternatives = column.within(edit store, set)
    var longer = List<Row>()
    each_overlap(edit store, positions, alternatives, (position, number, when) => {
      longer.push(Row { numbers: found[position].numbers + [number], when })
    })

    found = longer
  }

  found
}

// Both lists have to divide up the same set.
fn each_overlap(
  edit store: Store,
  lefts: [Alternative],
  rights: [Alternative],
  visit: fn(Int, Int, Diagram),
) {
  if lefts.size >= rights.size {
    each_overlap_with_fewer(edit store, lefts, rights, visit)
  } else {
    each_overlap_with_fewer(edit store, rights, lefts, (y, x, when) => visit(x, y, when))
  }
}

fn each_overlap_with_fewer(
  edit store: Store,
  more: [Alternative],
  fewer: [Alternative],
  visit: fn(Int, Int, Diagram),
) {
  if fewer is [only] {
    for each in more { visit(each.number, only.number, each.when) }
    return
  }

  // A value that was computed from another often has the very same sets, which need no search.
  var unpaired = Map.of(fewer, each => (each.when, each.number)), rest = List<Alternative>()
  for each in more {
    if unpaired.swap_remove(each.when) is some(twin) {
      visit(each.number, twin, each.when)
    } else {
      rest.push(each)
    }
  }

  // Taking away the same sets from both lists leaves them dividing up the same set.
  candidates = fewer.filter(each => unpaired.has(each.when))
  finder = Finder.new(edit store, candidates)
  for each in rest {
    finder.divide(edit store, each.when, (number, when) => visit(each.number, number, when))
  }
}

// Finds the alternatives that meet a set without trying them all. Two values that depend on the
// same flags can each have a million alternatives, and only a million pairs that occur.
//
// It's a binary tree of unions. The root is 1, the children of i are 2i and 2i + 1, and the second
// half of the list has the alternatives' own sets.
type Finder { alternatives: [Alternative], unions: List<Diagram> }

fn Finder.new(edit store: Store, alternatives: [Alternative]) -> Finder {
  var unions = List.filled(alternatives.size, nothing) + alternatives.map(each => each.when)

  // The root's union is never looked at.
  for i in reverse 2..alternatives.size {
    unions[i] = store.union(unions[2 * i], unions[2 * i + 1])
  }

  Finder { alternatives, unions }
}

// Visits each alternative's share of the set, which has to be within the union at `branch`.
fn Finder.divide(self, edit store: Store, set: Diagram, visit: fn(Int, Diagram), branch: Size = 1) {
  if branch >= @alternatives.size {
    return visit(@alternatives[branch - @alternatives.size].number, set)
  }

  first = store.intersection(set, @unions[2 * branch])
  if first != nothing { @divide(edit store, first, visit, 2 * branch) }
  if first == set { return }
  second = if first == nothing { set } else { store.intersection(set, @unions[2 * branch + 1]) }
  @divide(edit store, second, visit, 2 * branch + 1)
}
