import ./partition_tables { Pattern, ample, merged, part_of, partition_by }

test "combinations share a part just when they have the same key" (pattern: Pattern) {
  partition = pattern.partition()
  pairs = Set.of(List.filled_by(64, n => (pattern.key(n), part_of(partition, n))))
  expect pairs.size == partition.part_count
  expect Set.of(pairs.map(each => each.0)).size == pairs.size
  expect Set.of(pairs.map(each => each.1)).size == pairs.size
}

test "there's a layer just for each flag that makes a difference" (pattern: Pattern) {
  levels = List.filled_by(6, level => u8(level)).filter(level => {
    List.filled_by(64, n => n).any(n => pattern.key(n) != pattern.key(n ^ (1 << Int(level))))
  })

  expect pattern.partition().layers.map(layer => layer.level) == levels
}

test "an overlay has a part for each pair that occurs, and no other" (x: Pattern, y: Pattern) {
  (a, b) = (x.partition(), y.partition())
  var numbering = Numbering.new(), overlay = Overlay.new()
  overlay.lay(edit numbering, b, b, ample)
  overlay.lay(edit numbering, a, b, ample)
  pairs = List.filled_by(64, n => Pair { a: u32(part_of(a, n)), b: u32(part_of(b, n)) })
  expect List.filled_by(64, n => overlay.pairs()[part_of(overlay.partition, n)]) == pairs
  expect overlay.partition.part_count == Set.of(pairs).size
}

test "a partition is written the same way however it was made" (x: Pattern, y: Pattern) {
  (a, b) = (x.partition(), y.partition())
  var numbering = Numbering.new(), overlay = Overlay.new()
  overlay.lay(edit numbering, a, b, ample)
  expect merged(overlay.partition, overlay.pairs().map(both => u64(both.b))) == b
  expect merged(overlay.partition, overlay.pairs().map(both => pair(both.a, both.b)))
    == partition_by(n => 5 * x.key(n) + y.key(n))
}

test "an overlay needs room for each of its nodes" {
  (a, b) = (Partition.by_flag(0), Partition.by_flag(1))
  var numbering = Numbering.new(), overlay = Overlay.new()
  expect overlay.lay(edit numbering, a, b, 2) fails OverBudget {}
  overlay.lay(edit numbering, a, b, 3)
  expect overlay.partition.node_count == 3
}
