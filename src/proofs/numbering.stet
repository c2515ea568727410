// Why a search of the table finds any key that's been numbered.
part of numbering

// A search that starts at `from` passes this place before it comes to `to`.
spec fn is_on_way(place: Int, from: Int, to: Int) -> Bool {
  if from <= to { from <= place < to } else { place >= from or place < to }
}

// Each key so far has its entry at its place, and no entry on the way there is empty.
spec fn is_indexed(table: [u32], base: u32, distinct: [u64], places: [Int]) -> Bool {
  table.size <= 1 << 48
    and Size(table.size).is_power_of_two()
    and places.size <= distinct.size
    and are_below(table, base + places.size)
    and (every j in 0..places.size {
      every i in 0..j { distinct[i] != distinct[j] }
    })
    and (every id, place in places { 0 <= place < table.size and table[place] == base + id })
    and every id, place in places {
      every at in 0..table.size {
        if is_on_way(at, slot(distinct[id], table.size), place) { table[at] >= base }
      }
    }
}

// A search for the key has met only other keys on its way to `end`.
spec fn has_missed(table: [u32], base: u32, distinct: [u64], key: u64, end: Int) -> Bool {
  table.size <= 1 << 48 and Size(table.size).is_power_of_two() and every at in 0..table.size {
    if is_on_way(at, slot(key, table.size), end) {
      0 <= table[at] - base < distinct.size and distinct[table[at] - base] != key
    }
  }
}

proof fn is_new(table: [u32], base: u32, distinct: [u64], places: [Int], key: u64, at: Int) {
  require is_indexed(table, base, distinct, places), has_missed(table, base, distinct, key, at)
  require 0 <= at < table.size, table[at] < base
  claim every id in 0..places.size { distinct[id] != key }
}
