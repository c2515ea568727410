import ./partition_tables { Pattern, ample, part_of }
import ./weights { example_of_flag, flag_bits }

// A number picks one of the values that have been made so far.
type Step =
  | flag(u8)
  | constant(i8)
  | any_value(Pattern)
  | clamp(u8, u8)
  | mix(u8, u8)
  | choose(u8, u8, u8)
  | settle(u8)

fn numbers_of(split: Split) -> List<Int> {
  List.filled_by(64, n => {
    column = part_of(split.shape.partition, n)
    pending = split.pending else return split.numbers[column]
    row = part_of(pending.rows.partition, n)
    split.numbers[pending.cells[row * split.shape.partition.part_count + column]]
  })
}

fn Workshop.of_pattern(edit self, pattern: Pattern) -> Split {
  partition = pattern.partition()
  var numbers = List.filled(partition.part_count, 0)
  for n in 0..64 { numbers[part_of(partition, n)] = pattern.key(n) }
  Split { shape: @new_shape(partition), pending: none, numbers }
}

fn mixed(x: Int, y: Int) -> Int { (3 * x + y) % 11 }

test "each combination gets its own number, and equal numbers are merged" (
  start: Pattern,
  steps: List<Step>,
) {
  var workshop = Workshop.new(ample, small_nodes: each(0, 4, 100))
  var made: List<Split> = [workshop.of_pattern(start)]
  for step in steps {
    (split, expected) = workshop.try_step(made, step)
    expect numbers_of(split) == expected
    expect Set.of(split.numbers).size == split.numbers.size
    if split.pending is none { expect split.numbers.size == Set.of(expected).size }
    made.push(split)
  }
}

fn Workshop.try_step(edit self, made: [Split], step: Step) -> (Split, List<Int>) {
  tables = made.map(split => numbers_of(split))
  match step {
    :flag(i) => (@flag(i % 6), List.filled_by(64, n => (n >> Int(i % 6)) & 1))
    :constant(number) => (@constant(number), List.filled(64, Int(number)))
    :any_value(pattern) => (@of_pattern(pattern), List.filled_by(64, n => pattern.key(n)))
    :clamp(i, most) => {
      (a, limit) = (pick(made, i), Int(most % 8))
      (whole(@map(made[a], x => min(x + 1, limit))), tables[a].map(x => min(x + 1, limit)))
    }
    :mix(i, j) => {
      (a, b) = (pick(made, i), pick(made, j))
      expected = List.filled_by(64, n => mixed(tables[a][n], tables[b][n]))
      (whole(@combine(made, [a, b], (x, y, _) => mixed(x, y))), expected)
    }
    :choose(i, j, k) => {
      (a, b, c) = (pick(made, i), pick(made, j), pick(made, k))
      expected = List.filled_by(64, n => tables[if tables[a][n] != 0 { b } else { c }][n])
      (whole(@combine(made, [a, b, c], (x, y, z) => if x != 0 { y } else { z })), expected)
    }
    :settle(i) => (@settled(made[pick(made, i)]), tables[pick(made, i)])
  }
}

fn whole(take split: Split?) -> Split { split else panic("every number has an answer") }

fn pick(made: [Split], n: u8) -> u32 { u32(made.size - 1 - Int(n) % made.size) }

test "each list of numbers is weighed once" (patterns: List<Pattern>, last: Pattern) {
  var workshop = Workshop.new(ample, 0), found = List<(List<Int>, u64, u64)>()
  all = patterns.first_items(4) + [last]
  splits = all.map(pattern => workshop.of_pattern(pattern))
  flags = List.filled_by(6, level => example_of_flag(level))
  workshop.weigh(splits, List.filled_by(all.size, i => u32(i)), flags, (numbers, weight) => {
    found.push((numbers, weight.count, flag_bits(weight.simplest)))
  })

  groups = List.filled_by(64, n => n).group_by(n => all.map(pattern => pattern.key(n)))
  expected = groups.map((numbers, members) => {
    simplest = members.min_by(n => (n.count_ones(), n)) else panic("a group has members")
    (numbers, u64(members.size), u64(simplest))
  })

  expect found.sorted() == expected.sorted()
}

test "a small change to a large value makes no new diagram" {
  var workshop = Workshop.new(ample, 4)
  splits = [workshop.of_pattern(Pattern { keys: [0, 1, 2, 3, 4], flags: 63 }), workshop.flag(2)]
  before = workshop.node_count
  changed = whole(workshop.combine(splits, [0, 1], (x, y, _) => min(x + y, 4)))
  expect changed.pending is not none and workshop.node_count == before
}

test "there's no result if any number has no answer" {
  var workshop = Workshop.new(ample, 4)
  splits = [workshop.flag(0), workshop.flag(1)]
  expect workshop.map(splits[0], x => Int(1).checked_div(x)) is none
  expect workshop.combine(splits, [0, 1], (x, y, _) => x.checked_div(x + y)) is none
}
