import ./small_values { expect_numbers, spread, value_of }
import ./truth_tables { diagram_of, new_store, table_of }

type Numbers = List<Int> where it.size > 0
type Members = u64 where it != 0

test "equal numbers are merged, and narrowing keeps each combination's number" (
  pattern: Numbers,
  members: Members,
) {
  var store = new_store()
  whole = value_of(edit store, spread(pattern))
  expect (whole is :same(_)) == (Set.of(spread(pattern)).size == 1)
  expect_numbers(edit store, whole, everything, spread(pattern))
  part = diagram_of(edit store, members)
  expect_numbers(edit store, whole, part, spread(pattern))
}

test "a value is true wherever it isn't 0" (pattern: Numbers, members: Members) {
  var store = new_store(), expected = u64(0)
  for i, number in spread(pattern) { expected |= u64(Int(number != 0)) << i }
  part = diagram_of(edit store, members)
  found = value_of(edit store, spread(pattern)).where_true(edit store, part)
  expect table_of(store, found) == expected & members
}

test "a flag is 1 just where it's on" {
  var store = new_store()
  flag = of_flag(edit store, 4)
  expect_numbers(edit store, flag, everything, List.filled_by(64, i => (i >> 4) & 1))
}
