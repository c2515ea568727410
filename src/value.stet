// What a register holds for a whole set of combinations.
//
// A value may cover more combinations than those that are running, and is only narrowed when it's
// used. So a branch costs nothing for the registers that it leaves alone.
import ./bytecode { Flag }
import ./diagrams { Diagram, Store, everything, nothing }

pub type Value = same(Int) | split(Frozen<Split>)

pub data Alternative { number: Int, when: Diagram }

// The alternatives' sets aren't empty, don't overlap, and together make up `covers`.
pub type Split { pub readonly alternatives: List<Alternative>, covers: Diagram }
  // No number comes twice, and a value that doesn't vary isn't split at all.
  claim is_increasing(@alternatives)
  claim @alternatives.size >= 2

spec fn is_increasing(alternatives: [Alternative]) -> Bool {
  every j in 0..alternatives.size {
    every i in 0..j { alternatives[i].number < alternatives[j].number }
  }
}

spec fn offers(value: Value, number: Int) -> Bool {
  match value {
    :same(only) => only == number
    :split(split) => any each in split.alternatives { each.number == number }
  }
}

// The traced combination is in one of them just if `is_in`, and can't have two numbers.
pub spec fn divide(alternatives: [Alternative], store: Store, is_in: Bool) -> Bool {
  (every each in alternatives { store.holds(each.when) })
    and is_in == (any each in alternatives { store.traces(each.when) })
    and every each in alternatives {
      if store.traces(each.when) { all_say(alternatives, store, each.number) }
    }
}

// Any that has the traced combination has this number.
pub spec fn all_say(alternatives: [Alternative], store: Store, number: Int) -> Bool {
  every each in alternatives {
    if store.traces(each.when) { each.number == number }
  }
}

pub spec fn numbers_differ(alternatives: [Alternative]) -> Bool {
  every j in 0..alternatives.size {
    every i in 0..j { alternatives[i].number != alternatives[j].number }
  }
}

// None of its diagrams has been freed, and it covers the traced combination if `is_in`.
pub spec fn Value.is_sound(self, store: Store, is_in: Bool) -> Bool {
  :split(split) = self else return true
  store.holds(split.covers)
    and (store.traces(split.covers) or not is_in)
    and divide(split.alternatives, store, store.traces(split.covers))
}

// Its number in the traced combination. This is what a value means.
pub spec fn Value.at(self, store: Store) -> Int {
  claim -(1 << 63) <= result < 1 << 63
  claim if self is :split(split) and @is_sound(store, false) {
    all_say(split.alternatives, store, result)
  }

  match self {
    :same(number) => number
    :split(split) => if split.alternatives.first_where(each => store.traces(each.when))
        is some(own) {
      own.number
    } else {
      0
    }
  }
}

pub spec fn Value.is_among(self, roots: [Diagram]) -> Bool {
  :split(split) = self else return true
  roots.has(split.covers) and every each in split.alternatives { roots.has(each.when) }
}

// It means in one store what it did in the other.
pub spec fn Value.lasts(self, before: Store, after: Store) -> Bool {
  @is_sound(after, false)
    and if @is_sound(before, true) { @is_sound(after, true) and @at(after) == @at(before) }
}

pub proof fn outlasts_operation(value: Value, before: Store, after: Store) {
  about value.at(before), after.keeps_all(before)
  claim if value.is_sound(before, false) and after.keeps_all(before) { value.lasts(before, after) }
}

pub proof fn outlasts_collection(value: Value, roots: [Diagram], before: Store, after: Store) {
  require value.is_sound(before, false),
    value.is_among(roots),
    identical(after.traced, before.traced)
  require every root in roots {
    if before.holds(root) { after.keeps(before, root) }
  }

  claim value.lasts(before, after)
}

pub fn of_flag(edit store: Store, flag: Flag) -> Value {
  claim store.keeps_all(old store)
  claim if succeeds {
    result.is_sound(store, true) and result.at(store) == Int(store.traced.is_on(flag))
  }

  on = store.with_flag(flag)
  alternatives: List<Alternative> = [
    Alternative { number: 0, when: on.complement() },
    Alternative { number: 1, when: on },
  ]
  :split(Frozen.of(Split { alternatives, covers: everything }))
}

// Makes a value from pieces whose sets divide up `covers`, merging those that have equal numbers.
pub fn of_pieces(edit store: Store, take pieces: List<Alternative>, covers: Diagram) -> Value {
  require not pieces.is_empty()
  proved require store.holds(covers) and divide(pieces, store, store.traces(covers))
  claim store.keeps_all(old store)
  claim if succeeds {
    result.is_sound(store, store.traces(covers)) and all_say(old pieces, store, result.at(store))
  }

  // Merging loses no number.
  claim if succeeds {
    every piece in old pieces { offers(result, piece.number) }
  }

  number = pieces[0].number
  if pieces.all(piece => piece.number == number) { return :same(number) }

  pieces.sort_by_int(piece => piece.number)
  var alternatives = List<Alternative>(), start = 0
  while start < pieces.size {
    invariant every each in alternatives {
      every i in start..pieces.size { each.number < pieces[i].number }
    }

    invariant every i in 0..start {
      any each in alternatives { each.number == pieces[i].number }
    }

    invariant store.keeps_all(old store) and are_merged(alternatives, pieces, start, store)

    var end = start + 1
    while end < pieces.size and pieces[end].number == pieces[start].number {
      invariant every i in start..end { pieces[i].number == pieces[start].number }

      end += 1
    }

    when = store.union_of(pieces[start..end], piece => piece.when)
    alternatives.push(Alternative { number: pieces[start].number, when })
    start = end
  }

  :split(Frozen.of(Split { alternatives, covers }))
}

// The alternatives have the traced combination just where the first `count` pieces do.
spec fn are_merged(
  alternatives: [Alternative],
  pieces: [Alternative],
  count: Int,
  store: Store,
) -> Bool {
  count <= pieces.size
    and (every each in alternatives {
      store.holds(each.when)
        and if store.traces(each.when) {
          any piece in pieces { piece.number == each.number and store.traces(piece.when) }
        }
    })
    and every i in 0..count {
      if store.traces(pieces[i].when) {
        any each in alternatives { store.traces(each.when) }
      }
    }
}

// Returns alternatives that divide up just this set, which the value has to cover.
pub fn Value.within(self, edit store: Store, set: Diagram) -> List<Alternative> {
  proved require store.holds(set) and @is_sound(store, store.traces(set))
  claim store.keeps_all(old store)
  claim if succeeds {
    divide(result, store, store.traces(set))
      and all_say(result, store, @at(old store))
      and numbers_differ(result)
  }

  match self {
    :same(number) => [Alternative { number, when: set }]
    :split(split) if split.covers == set => split.alternatives
    :split(split) => {
      var narrowed = List<Alternative>()
      for done, alternative in split.alternatives {
        invariant store.keeps_all(old store) and is_increasing(narrowed)
        invariant every each in narrowed {
          store.holds(each.when) and any i in 0..done {
            split.alternatives[i].number == each.number
              and store.traces(each.when)
                == (store.traces(split.alternatives[i].when) and store.traces(set))
          }
        }

        invariant every i in 0..done {
          if store.traces(split.alternatives[i].when) and store.traces(set) {
            any each in narrowed { store.traces(each.when) }
          }
        }

        when = store.intersection(alternative.when, set)
        if when != nothing { narrowed.push(Alternative { ..alternative, when }) }
      }

      narrowed
    }
  }
}

// Adds each diagram that the value needs.
pub fn Value.add_roots(self, edit roots: List<Diagram>) {
  claim @is_among(roots) and every root in old roots { roots.has(root) }

  :split(split) = self else return
  roots.push(split.covers)
  for alternative in split.alternatives { roots.push(alternative.when) }
}

// Returns the part of the set in which the value isn't 0.
pub fn Value.where_true(self, edit store: Store, set: Diagram) -> Diagram {
  proved require store.holds(set) and @is_sound(store, store.traces(set))
  claim store.keeps_all(old store)
  claim if succeeds {
    store.holds(result) and store.traces(result) == (store.traces(set) and @at(old store) != 0)
  }

  match self {
    :same(number) => if number == 0 { nothing } else { set }
    :split(split) => {
      zero = split.alternatives.first_where(alternative => alternative.number == 0) else return set
      store.difference(set, zero.when)
    }
  }
}
