fn expect_numbered(original: [u64], distinct: [u64], ids: [u32]) {
  expect distinct == Set.of(original).keys()
  expect ids.map(id => distinct[id]) == original
}

test "distinct keys are numbered as they first come, whatever came before" (
  lists: List<List<u64>>,
  is_about_to_wrap: Bool,
  new_is_rare: Bool,
) {
  var numbering = Numbering { base: if is_about_to_wrap { u32.max_value() - 9 } else { 1 } }
  for list in lists {
    original = list + list.reversed()
    var keys = List.filled(original.size, u64(0)), ids = List.filled(original.size, u32(0))
    count = numbering.assign(i => original[i], edit ids, edit keys, new_is_rare)
    expect_numbered(original, keys[..count], ids)
  }
}

test "so are keys that have an entry each" (lists: List<List<u8>>, is_about_to_wrap: Bool) {
  var numbering = Numbering { base: if is_about_to_wrap { u32.max_value() - 9 } else { 1 } }
  for list in lists {
    original = list.map(key => u64(key % 21))
    var count = u64(0)
    ids = numbering.lend(21, original.size, (edit table, base) => {
      original.map(key => number_directly(edit table, base, key, edit count))
    })

    expect_numbered(original, Set.of(original).keys()[..Int(count)], ids)
  }
}
