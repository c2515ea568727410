// Finds the distinct keys in a list, and numbers them in the order that they first come.
//
// Nearly all of the time on a large program goes here. Whether a key is new usually can't be
// predicted, so the loops only branch on that if they're told that new ones are rare.
part proofs/numbering

import ./scratch { make_room }

// The table isn't cleared between lists. An entry is a key's number plus `base`, which grows after
// each list, so one that's below `base` is empty.
pub type Numbering { table: List<u32> = [], base: u32 = 1 }
  claim @base >= 1 and are_below(@table, @base)

pub fn Numbering.new() -> Numbering { Numbering {} }

// Two numbers as one key.
pub inline fn pair(first: u32, second: u32) -> u64 { (u64(first) << 32) | u64(second) }

pub inline fn first(key: u64) -> u32 { u32(key >> 32) }

pub inline fn second(key: u64) -> u32 { u32.wrap(key) }

pub spec fn all_differ<T: Exact>(items: [T]) -> Bool {
  every j in 0..items.size {
    every i in 0..j { items[i] != items[j] }
  }
}

// Each is its own position.
pub spec fn are_in_place(ids: [u32]) -> Bool {
  every i, id in ids { id == i }
}

pub spec fn are_below(ids: [u32], limit: Int) -> Bool {
  every id in ids { id < limit }
}

pub spec fn are_all_used(ids: [u32], count: Int) -> Bool {
  every id in 0..count {
    any i in 0..ids.size { ids[i] == id }
  }
}

// They could be the numbers of a list with this many distinct keys.
pub spec fn are_labels(ids: [u32], count: Int) -> Bool {
  count <= ids.size and are_below(ids, count) and if count == ids.size { are_in_place(ids) }
}

// Sets each of `ids` to the number of the key at its position. Returns how many distinct keys there
// are, and leaves them at the front of `distinct`.
pub inline fn Numbering.assign(
  edit self,
  key_at: fn(Size) -> u64,
  edit ids: [u32],
  edit distinct: [u64],
  new_is_rare: Bool,
) -> Size {
  require distinct.size == ids.size
  claim result <= ids.size and all_differ(distinct[..result])
  claim every i, id in ids { id < result and distinct[id] == key_at(i) }
  claim are_all_used(ids, result) and if result == ids.size { are_in_place(ids) }

  // A collision is a mispredicted branch, so the table is kept nearly empty while it's small.
  bits = ids.size.bit_width() + if ids.size < 1 << 14 { 3 } else { 1 }
  base = @prepare(1 << bits, ids.size)
  if new_is_rare {
    assign_by_branching(edit @table[..1 << bits], base, key_at, edit ids, edit distinct)
  } else {
    assign_evenly(edit @table[..1 << bits], base, key_at, edit ids, edit distinct)
  }
}

inline fn assign_evenly(
  edit table: [u32],
  base: u32,
  key_at: fn(Size) -> u64,
  edit ids: [u32],
  edit distinct: [u64],
) -> Size {
  require distinct.size == ids.size, table.size.is_power_of_two()
  proved require are_below(table, base) and base + ids.size < 1 << 32
  claim result <= ids.size and all_differ(distinct[..result]) and are_below(table, base + result)
  claim every i, id in ids { id < result and distinct[id] == key_at(i) }
  claim are_all_used(ids, result) and if result == ids.size { are_in_place(ids) }

  var count: u32 = 0
  spec var places: List<Int> = []
  for i in 0..ids.size {
    invariant count <= i and places.size == count and is_indexed(table, base, distinct, places)
    invariant every j in 0..i { ids[j] < count and distinct[ids[j]] == key_at(j) }
    invariant are_all_used(ids[..i], count) and if count == i { are_in_place(ids[..i]) }

    key = key_at(i)
    distinct[count] = key
    var at = slot(key, table.size)

    // An empty entry wraps to a large number, and so leads to the key's own place.
    var id = min(table[at] -% base, count)
    while distinct[id] != key {
      invariant 0 <= at < table.size
        and id == if table[at] < base { count } else { table[at] - base }
      invariant has_missed(table, base, distinct, key, at)

      at = (at + 1) & (table.size - 1)
      id = min(table[at] -% base, count)
    }

    spec places = if id == count { places + [at] } else { places }
    ids[i] = id
    table[at] = id + base
    count += u32(id == count)
  }

  count
}

inline fn assign_by_branching(
  edit table: [u32],
  base: u32,
  key_at: fn(Size) -> u64,
  edit ids: [u32],
  edit distinct: [u64],
) -> Size {
  require distinct.size == ids.size, table.size.is_power_of_two()
  proved require are_below(table, base) and base + ids.size < 1 << 32
  claim result <= ids.size and all_differ(distinct[..result]) and are_below(table, base + result)
  claim every i, id in ids { id < result and distinct[id] == key_at(i) }
  claim are_all_used(ids, result) and if result == ids.size { are_in_place(ids) }

  var count: u32 = 0
  spec var places: List<Int> = []
  for i in 0..ids.size {
    invariant count <= i and places.size == count and is_indexed(table, base, distinct, places)
    invariant every j in 0..i { ids[j] < count and distinct[ids[j]] == key_at(j) }
    invariant are_all_used(ids[..i], count) and if count == i { are_in_place(ids[..i]) }

    key = key_at(i)
    var at = slot(key, table.size)
    loop {
      invariant 0 <= at < table.size and has_missed(table, base, distinct, key, at)

      id = table[at] -% base
      if id >= count {
        proof is_new(table, base, distinct, places, key, at)
        spec places = places + [at]
        (table[at], distinct[count], ids[i]) = (count + base, key, count)
        count += 1
        break
      }

      if distinct[id] == key {
        ids[i] = id
        break
      }

      at = (at + 1) & (table.size - 1)
    }
  }

  count
}

// Lends the table to a caller whose keys are all below `key_limit`, and so need no hashing. It may
// then call `number_directly` this many times, with the base that's returned.
pub inline fn Numbering.lend<R: Owned>(
  edit self,
  key_limit: Size,
  calls: Size,
  use: fn(edit [u32], u32) -> R,
) -> R {
  base = @prepare(key_limit, calls)
  use(edit @table, base)
}

// Returns the key's number. If it's new, that's the count so far, which goes up by one.
pub inline fn number_directly(edit table: [u32], base: u32, key: u64, edit count: u64) -> u32 {
  seen = u64(table[key] -% base)
  id = u32(min(seen, count))
  table[key] = id + base
  count += u64(seen > count)
  id
}

// Returns a base that's above every entry.
inline fn Numbering.prepare(edit self, entries: Int, key_count: Size) -> u32 {
  claim are_below(@table, result) and @base == result + key_count and @table.size >= entries

  make_room(edit @table, entries, 0)
  if Int(@base) + key_count > u32.max_value() {
    @table.fill(0)
    @base = 1
  }

  base = @base
  @base += u32(key_count)
  base
}

const golden = u64(0x9e37_79b9_7f4a_7c15)  // 2^64 over the golden ratio.

inline fn slot(key: u64, table_size: Size) -> Int {
  require table_size.is_power_of_two()

  Int(hash(key) >> 32) & (table_size - 1)
}

// Each bit of the upper half depends on all of the key's.
pub inline fn hash(key: u64) -> u64 { (key *% golden) ^ key.mul_high(golden) }
