const least = Int.min_value()
const greatest = Int.max_value()

test "division rounds toward zero" {
  expect Operator.div.apply(-7, 2) == :number(-3)
  expect Operator.rem.apply(-7, 2) == :number(-1)
  expect Operator.rem.apply(7, -2) == :number(1)
}

test "an answer that doesn't fit is a fault" {
  expect Operator.add.apply(greatest, 1) == :fault(:overflow)
  expect Operator.sub.apply(0, least) == :fault(:overflow)
  expect Operator.mul.apply(1 << 32, 1 << 31) == :fault(:overflow)
  expect Operator.div.apply(least, -1) == :fault(:overflow)
  expect Operator.rem.apply(least, -1) == :number(0)
}

test "dividing by zero is a fault" {
  expect each(Operator.div, Operator.rem).apply(each(0, 5), 0) == :fault(:division_by_zero)
}

test "any number but zero counts as true" {
  expect Operator.both.apply(2, -4) == :number(1)
  expect Operator.both.apply(2, 0) == :number(0)
  expect Operator.either.apply(0, -4) == :number(1)
  expect Operator.either.apply(0, 0) == :number(0)
}
