// For tests: a Partition beside the plain list of its part in each combination of six flags, in
// which bit i of a combination's number is the flag of level i.
import ./numbering { Numbering, first, second }
import ./partitions { Merger, Overlay, Partition }
import ./truth_tables { flag_count }

pub const ample = 1_000_000

pub fn part_of(partition: Partition, combination: Int) -> Int {
  var at = 0
  for layer in partition.layers {
    node = partition.nodes_of(layer)[at]
    at = if (combination >> Int(layer.level)) & 1 == 0 { first(node) } else { second(node) }
  }

  at
}

// Puts the combinations that have the same key in one part.
pub fn partition_by(key_of: fn(Int) -> Int) -> Partition {
  var numbering = Numbering.new(), overlay = Overlay.new(), finest = Partition.undivided()
  for level in 0..flag_count {
    overlay.lay(edit numbering, finest, Partition.by_flag(u8(level)), ample)
    finest = overlay.partition
  }

  var keys = List.filled(64, u64(0))
  for combination in 0..64 {
    keys[part_of(finest, combination)] = u64.wrap(key_of(combination))
  }

  merged(finest, keys)
}

// Merges the parts that have the same key.
pub fn merged(partition: Partition, keys: [u64]) -> Partition {
  var numbering = Numbering.new(), merger = Merger.new(), labels = List.filled(keys.size, u32(0))
  var distinct = copy keys
  count = numbering.assign(i => keys[i], edit labels, edit distinct, new_is_rare: false)
  merger.merge(edit numbering, partition, labels, count)
}

// A generated way to divide the combinations, which depends only on some of the flags.
pub data Pattern { keys: List<u8> where it.size > 0, flags: u8 }

pub fn Pattern.key(self, combination: Int) -> Int {
  @keys[(combination & Int(@flags)) % @keys.size] % 5
}

pub fn Pattern.partition(self) -> Partition { partition_by(combination => @key(combination)) }
