fn expect_numbered(original: [u64], distinct: [u64], ids: [u32]) {
  expect distinct == Set.of(original).keys()
  expect ids.map(id => distinct[id]) == original
}

test "distinct keys are numbered as they first come, whatever came before" (
  lists: List<List<u64>>,
  is_about_to_wrap: Bool,
) {
  var numbering = Numbering { base: if is_about_to_wrap { u32.max_value() - 9 } else { 1 } }
  for list in lists {
    original = list + list.reversed()
    var keys = copy original, ids = List.filled(original.size, u32(0))
    count = numbering.assign(edit keys, edit ids)
    expect_numbered(original, keys[..count], ids)
  }
}

test "so are pairs, whether or not there's room for a table of them all" (
  lists: List<(List<(u8, u8)>, Bool)>,
) {
  var numbering = Numbering.new()
  for (list, is_sparse) in lists {
    original = list.map(((a, b)) => pair(a % 7, b % 3))
    var keys = copy original, ids = List.filled(original.size, u32(0))
    count = numbering.assign_pairs(edit keys, edit ids, if is_sparse { 1 << 20 } else { 7 }, 3)
    expect_numbered(original, keys[..count], ids)
  }
}
