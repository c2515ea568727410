// Finds the distinct keys in a list, and numbers them in the order that they first come.
//
// Nearly all of the time on a large program goes here. Whether a key is new can't be predicted, so
// neither loop branches on it.

// The table isn't cleared between lists. An entry is a key's number plus `base`, which grows after
// each list, so one that's below `base` is empty.
pub type Numbering { table: List<u32> = [], base: u32 = 1 }

// A larger table than this misses the cache so often that hashing is faster.
const max_direct_entries = 1 << 17

pub fn Numbering.new() -> Numbering { Numbering {} }

// Two numbers as one key.
pub inline fn pair(first: u32, second: u32) -> u64 { (u64(first) << 32) | u64(second) }

pub inline fn first(key: u64) -> u32 { u32(key >> 32) }

pub inline fn second(key: u64) -> u32 { u32.wrap(key) }

// Moves the distinct keys to the front and returns how many there are. Each of `ids` is set to the
// new position of the key that was in its place.
pub fn Numbering.assign(edit self, edit keys: [u64], edit ids: [u32]) -> Size {
  require ids.size == keys.size

  // A collision is the one branch, so the table is kept nearly empty while it's small.
  bits = keys.size.bit_width() + if keys.size < 1 << 13 { 3 } else { 1 }
  base = @prepare(1 << bits, keys.size)
  assign_hashed(edit @table[..1 << bits], base, edit keys, edit ids)
}

// Does the same for pairs whose halves are below these two counts.
pub fn Numbering.assign_pairs(
  edit self,
  edit keys: [u64],
  edit ids: [u32],
  firsts: Size,
  seconds: Size,
) -> Size {
  require ids.size == keys.size

  if firsts * seconds > max_direct_entries { return @assign(edit keys, edit ids) }
  base = @prepare(firsts * seconds, keys.size)
  assign_direct(edit @table, base, u32(seconds), edit keys, edit ids)
}

// Returns a base that's above every entry.
inline fn Numbering.prepare(edit self, entries: Int, key_count: Size) -> u32 {
  if @table.size < entries { @table.grow_to(entries, 0) }
  if Int(@base) + key_count > u32.max_value() {
    @table.fill(0)
    @base = 1
  }

  base = @base
  @base += u32(key_count)
  base
}

inline fn assign_hashed(edit table: [u32], base: u32, edit keys: [u64], edit ids: [u32]) -> Size {
  require ids.size == keys.size, table.size > 0

  mask = table.size - 1
  var count: u32 = 0
  for i in 0..keys.size {
    key = keys[i]
    keys[count] = key
    var at = Int(hash(key) >> 32) & mask
    var entry = table[at]

    // An empty entry wraps to a large number, and so leads to the key's own place.
    while keys[min(entry -% base, count)] != key {
      at = (at + 1) & mask
      entry = table[at]
    }

    id = min(entry -% base, count)
    ids[i] = id
    table[at] = id + base
    count += u32(entry < base)
  }

  count
}

inline fn assign_direct(
  edit table: [u32],
  base: u32,
  seconds: u32,
  edit keys: [u64],
  edit ids: [u32],
) -> Size {
  require ids.size == keys.size

  var count: u32 = 0
  for i in 0..keys.size {
    key = keys[i]
    keys[count] = key
    at = u64(first(key)) * u64(seconds) + u64(second(key))
    entry = table[Int(at)]
    id = min(entry -% base, count)
    ids[i] = id
    table[Int(at)] = id + base
    count += u32(entry < base)
  }

  count
}

// Each bit of the upper half depends on all of the key's.
pub inline fn hash(key: u64) -> u64 {
  factor = u64(0x9e37_79b9_7f4a_7c15)  // 2^64 over the golden ratio.
  (key *% factor) ^ key.mul_high(factor)
}
