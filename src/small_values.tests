// For tests: a Value beside the plain list of its number in each combination of six flags.
import ./diagrams { Diagram, Store, everything }
import ./truth_tables { diagram_of, flags_of, has }
import ./value { Alternative, Value }

// Repeats the numbers, which can't be empty, until each combination has one.
pub fn spread(numbers: [Int]) -> List<Int> { List.filled_by(64, i => numbers[i % numbers.size]) }

pub fn value_of(edit store: Store, numbers: [Int]) -> Value {
  pieces = List.filled_by(64, i => {
    Alternative { number: numbers[i], when: diagram_of(edit store, u64(1) << i) }
  })

  value.of_pieces(edit store, pieces, everything)
}

// Expects each combination in the set to be in just one alternative, which has its number. No other
// combination may be in any, and there may be no more alternatives than different numbers.
pub fn expect_numbers(edit store: Store, actual: Value, set: Diagram, numbers: [Int]) {
  alternatives = actual.within(edit store, set)
  var distinct_numbers = Set<Int>()
  for i in 0..64 {
    found = alternatives.filter(each => has(store, each.when, flags_of(i))).map(each => each.number)
    if has(store, set, flags_of(i)) {
      expect found == [numbers[i]]
      distinct_numbers.add(numbers[i])
    } else {
      expect found.is_empty()
    }
  }

  expect alternatives.size == distinct_numbers.size
}
