import ./diagrams { everything }
import ./small_values { expect_numbers, spread, value_of }
import ./truth_tables { diagram_of, flags_of, has, new_store }

type Numbers = List<Int> where it.size > 0
type Members = u64 where it != 0

test "each combination gets its own answer, or its own fault" (
  operator: Operator,
  left: Numbers,
  right: Numbers,
  members: Members,
) {
  var store = new_store(), numbers = List.filled(64, 0)
  set = diagram_of(edit store, members)
  (a, b) = (value_of(edit store, spread(left)), value_of(edit store, spread(right)))
  computed = compute(edit store, operator, a, b, set)
  for i in 0..64 {
    faults = computed.faults.filter(each => has(store, each.1, flags_of(i))).map(each => each.0)
    has_survived = has(store, computed.survivors, flags_of(i))
    match operator.apply(spread(left)[i], spread(right)[i]) {
      _ if not has(store, set, flags_of(i)) => expect faults.is_empty() and not has_survived
      :fault(fault) => expect faults == [fault] and not has_survived
      :number(number) => {
        expect faults.is_empty() and has_survived
        numbers[i] = number
      }
    }
  }

  expect (computed.value is none) == (computed.survivors == nothing)
  if computed.value is some(answer) {
    expect_numbers(edit store, answer, computed.survivors, numbers)
  }
}

test "each combination is in just one row, which has its numbers" (
  columns: List<Numbers>,
  members: Members,
) {
  var store = new_store()
  set = diagram_of(edit store, members)
  values = columns.map(column => value_of(edit store, spread(column)))
  found = rows(edit store, values, set)
  expect found.all(row => row.when != nothing)
  expect Set.of(found.map(row => row.numbers)).size == found.size
  for i in 0..64 {
    own = found.filter(row => has(store, row.when, flags_of(i))).map(row => row.numbers)
    if has(store, set, flags_of(i)) {
      expect own == [columns.map(column => spread(column)[i])]
    } else {
      expect own.is_empty()
    }
  }
}

test "values that divide the combinations in the same way are paired with no new nodes" {
  var store = new_store()
  a = value_of(edit store, List.filled_by(64, i => i))
  b = value_of(edit store, List.filled_by(64, i => 100 - 2 * i))
  before = store.node_count
  answer = compute(edit store, :sub, a, b, everything).value else panic("no faults")
  expect store.node_count == before
  expect_numbers(edit store, answer, everything, List.filled_by(64, i => 3 * i - 100))
}
