import ./partition_tables { ample }
import ./weights { example_of_flag, flag_bits }

// A number picks one of the values that have been made so far.
type Step =
  | flag(u8)
  | number(Int)
  | compute(Operator, u8, u8)
  | add(u8, u8)
  | choose(u8, u8, u8)
  | forget(u8)

// A value, and its number in each combination of six flags.
type Made { held: Held, numbers: List<Int> }

fn Pool.made_flag(edit self, level: Int) -> Made {
  Made { held: @flag(u8(level)), numbers: List.filled_by(64, n => (n >> level) & 1) }
}

// Weighing a value beside every flag shows its number in each combination.
fn Pool.numbers_of(edit self, held: Held, set: Held = one) -> List<Int?> {
  var values: List<Held> = [held], numbers: List<Int?> = List.filled(64, none)
  for level in 0..6 { values.push(@flag(u8(level))) }
  @weigh(set, one, values, List.filled_by(6, level => example_of_flag(level)), (found, weight) => {
    combination = Int(flag_bits(weight.simplest))
    expect weight.count == 1 and numbers[combination] is none
    expect found[1..] == List.filled_by(6, level => (combination >> level) & 1)
    numbers[combination] = found[0]
  })

  numbers
}

fn Pool.expect_right(edit self, made: Made) {
  expect @numbers_of(made.held) == made.numbers.map(number => some(number))
}

fn Pool.expect_sides(edit self, made: Made) {
  [if_true, if_false] = @sides(made.held)
  @expect_right(Made { held: if_true, numbers: made.numbers.map(number => Int(number != 0)) })
  @expect_right(Made { held: if_false, numbers: made.numbers.map(number => Int(number == 0)) })
}

fn Pool.try_operator(edit self, operator: Operator, a: Made, b: Made) -> Made {
  answers = List.filled_by(64, n => operator.apply(a.numbers[n], b.numbers[n]))
  numbers = answers.map(answer => if answer is :number(number) { number } else { 0 })
  for fault in Fault.all {
    held = @faults(fault, operator, a.held, b.held)
    @expect_right(Made { held, numbers: answers.map(answer => Int(answer == :fault(fault))) })
  }

  if @compute(operator, a.held, b.held) is some(held) {
    expect answers.all(answer => answer is :number(_))
    return Made { held, numbers }
  }

  Made { held: @compute_or_zero(operator, a.held, b.held), numbers }
}

fn pick(made: [Made], n: u8) -> Made { made[made.size - 1 - Int(n) % made.size] }

test "each combination gets its own answer or fault, whatever is remembered or freed" (
  steps: List<Step>,
  limits: (u8, u8),
) {
  small_nodes = Int(limits.0 % 16)
  var pool = Pool.new(ample, Limits { small_nodes, spare_nodes: 0, shared_nodes: limits.1 })
  var made = List<Made>()
  for level in 0..6 { made.push(pool.made_flag(level)) }
  for step in steps {
    next = match step {
      :flag(i) => pool.made_flag(i % 6)
      :number(number) => Made { held: pool.number(number), numbers: List.filled(64, number) }
      :compute(operator, i, j) => pool.try_operator(operator, pick(made, i), pick(made, j))
      :add(i, j) => pool.try_operator(:add, pick(made, i % 2), pick(made, j))
      :choose(i, j, k) => {
        (a, b, c) = (pick(made, i), pick(made, j), pick(made, k))
        numbers =
          List.filled_by(64, n => if a.numbers[n] != 0 { b.numbers[n] } else { c.numbers[n] })
        Made { held: pool.choose(a.held, b.held, c.held), numbers }
      }
      :forget(i) => {
        _ = made.remove(Int(i) % made.size)
        pool.collect(made.map(each => each.held))
        pool.made_flag(i % 6)
      }
    }

    pool.expect_sides(next)
    made.push(next)
  }

  for each in made {
    pool.expect_right(each)
    pool.expect_sides(each)
  }
}

test "only the combinations in the set are weighed" {
  var pool = Pool.new(ample)
  (low, high) = (pool.flag(0), pool.flag(5))
  negative = pool.choose(low, pool.number(-1), pool.number(-2))
  expect pool.numbers_of(negative, high)
    == List.filled_by(64, n => if n < 32 { none } else { some(n % 2 - 2) })
  expect pool.numbers_of(negative, zero) == List.filled(64, none)
}

test "equal small values are stored once" {
  var pool = Pool.new(ample)
  (a, b) = (pool.flag(0), pool.flag(1))
  expect pool.compute(:mul, a, b) == pool.compute(:both, b, a)
  expect pool.compute(:sub, a, a) == zero
  expect pool.number(Int.max_value()) == pool.number(Int.max_value())
}
