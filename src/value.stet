// What a register holds for a whole set of combinations.
//
// A value may cover more combinations than those that are running, and is only narrowed when it's
// used. So a branch costs nothing for the registers that it leaves alone.
import ./bytecode { Flag }
import ./diagrams { Diagram, Store, everything, nothing }

pub type Value = same(Int) | split(Frozen<Split>)

pub data Alternative { number: Int, when: Diagram }

// The alternatives' sets aren't empty, don't overlap, and together make up `covers`.
pub type Split { pub readonly alternatives: List<Alternative>, covers: Diagram }
  // No number comes twice, and a value that doesn't vary isn't split at all.
  claim is_increasing(@alternatives)
  claim @alternatives.size >= 2

spec fn is_increasing(alternatives: [Alternative]) -> Bool {
  every j in 0..alternatives.size {
    every i in 0..j { alternatives[i].number < alternatives[j].number }
  }
}

spec fn offers(value: Value, number: Int) -> Bool {
  match value {
    :same(only) => only == number
    :split(split) => any each in split.alternatives { each.number == number }
  }
}

pub fn of_flag(edit store: Store, flag: Flag) -> Value {
  on = store.with_flag(flag)
  alternatives: List<Alternative> = [
    Alternative { number: 0, when: on.complement() },
    Alternative { number: 1, when: on },
  ]
  :split(Frozen.of(Split { alternatives, covers: everything }))
}

// Makes a value from pieces whose sets divide up `covers`, merging those that have equal numbers.
pub fn of_pieces(edit store: Store, take pieces: List<Alternative>, covers: Diagram) -> Value {
  require not pieces.is_empty()

  // Merging loses no number.
  claim if succeeds {
    every piece in old pieces { offers(result, piece.number) }
  }

  number = pieces[0].number
  if pieces.all(piece => piece.number == number) { return :same(number) }

  pieces.sort_by_int(piece => piece.number)
  var alternatives = List<Alternative>(), start = 0
  while start < pieces.size {
    invariant every each in alternatives {
      every i in start..pieces.size { each.number < pieces[i].number }
    }

    invariant every i in 0..start {
      any each in alternatives { each.number == pieces[i].number }
    }

    var end = start + 1
    while end < pieces.size and pieces[end].number == pieces[start].number {
      invariant every i in start..end { pieces[i].number == pieces[start].number }

      end += 1
    }

    when = store.union_of(pieces[start..end], piece => piece.when)
    alternatives.push(Alternative { number: pieces[start].number, when })
    start = end
  }

  :split(Frozen.of(Split { alternatives, covers }))
}

// Returns alternatives that divide up just this set, which the value has to cover.
pub fn Value.within(self, edit store: Store, set: Diagram) -> List<Alternative> {
  match self {
    :same(number) => [Alternative { number, when: set }]
    :split(split) if split.covers == set => split.alternatives
    :split(split) => split.alternatives.filter_map(alternative => {
      when = store.intersection(alternative.when, set)
      if when == nothing { none } else { Alternative { ..alternative, when } }
    })
  }
}

// Adds each diagram that the value needs.
pub fn Value.add_roots(self, edit roots: List<Diagram>) {
  :split(split) = self else return
  roots.push(split.covers)
  for alternative in split.alternatives { roots.push(alternative.when) }
}

// Returns the part of the set in which the value isn't 0.
pub fn Value.where_true(self, edit store: Store, set: Diagram) -> Diagram {
  match self {
    :same(number) => if number == 0 { nothing } else { set }
    :split(split) => {
      zero = split.alternatives.first_where(alternative => alternative.number == 0) else return set
      store.difference(set, zero.when)
    }
  }
}
