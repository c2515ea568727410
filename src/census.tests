import ./truth_tables { diagram_of, flag_count, flags_of, has, new_store }

test "counts and examples agree with a list of the members" (tables: List<(u64, u64)>) {
  var store = new_store()

  // Taking two tables makes sparse sets common, whose examples need several flags on.
  sets = tables.map(((a, b)) => diagram_of(edit store, a & b.reverse_bits()))
  var census = Census.new(store, flag_count)
  for set in sets {
    members = List.filled_by(64, n => flags_of(n)).filter(flags => has(store, set, flags))
    expect census.count(set) == Nat.from_u64(u64(members.size))
    if set == nothing { continue }
    example = census.example(set)
    expect members.has(example)
    expect members.all(member => member.count(on => on) >= example.count(on => on))
  }
}

test "counts are exact beyond 64 bits" {
  var store = Store.new(List.filled_by(100, flag => flag), 1000), all_on = everything
  for flag in 0..100 {
    on = store.with_flag(flag)
    all_on = store.intersection(all_on, on)
  }

  var census = Census.new(store, 100)
  expect census.count(all_on).decimal() == "1"
  expect census.count(all_on.complement()).decimal() == "1267650600228229401496703205375"
  expect census.example(all_on) == List.filled(100, true)
}
