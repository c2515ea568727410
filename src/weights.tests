import ./partition_tables { Pattern, ample, part_of }
import ./partitions { Pair }

test "counts and examples agree with a list of the members" (x: Pattern, y: Pattern) {
  (a, b) = (x.partition(), y.partition())
  var numbering = Numbering.new(), overlay = Overlay.new(), scale = Scale.new()
  flags = List.filled_by(6, level => example_of_flag(level))
  _ = scale.weigh(edit numbering, edit overlay, b, b, flags, ample)
  _ = scale.weigh(edit numbering, edit overlay, a, b, flags, ample)

  members =
    List.filled_by(64, n => n).group_by(n => Pair { a: u32(part_of(a, n)), b: u32(part_of(b, n)) })
  expect overlay.pairs().size == members.size
  for i, weight in scale.weights() {
    own = members[overlay.pairs()[i]]
    expect weight.count == u64(own.size)
    expect own.min_by(n => (n.count_ones(), n)) == Int(flag_bits(weight.simplest))
  }
}

test "the most flags that it takes can all be on" {
  var numbering = Numbering.new(), overlay = Overlay.new(), scale = Scale.new()
  flags = List.filled_by(max_flags, level => example_of_flag(level))
  expect flags.sum() < weightless.simplest
  _ = scale.weigh(
    edit numbering,
    edit overlay,
    Partition.undivided(),
    Partition.by_flag(57),
    flags,
    1,
  )
  expect scale.weights()
    == [Weight { count: 1 << 57, simplest: 0 }, Weight { count: 1 << 57, simplest: flags[57] }]
}
