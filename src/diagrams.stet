// Binary decision diagrams, each of which stands for a set of combinations of flags.
//
// They're reduced and ordered, and share their nodes, so two are equal just when their sets are.
import ./bytecode { Flag }

// Twice a node's index. If the lowest bit is set, it's the complement of that node's set.
pub type Diagram = distinct u32

pub const nothing = Diagram(0)
pub const everything = Diagram(1)

// A number of nodes. With any more, a Diagram would need over 32 bits.
pub type Budget = Int where 0 <= it < 1 << 31

pub data OverBudget {}

// Tests the flag of its level. The nodes below it have lower levels, down to the leaf, whose level
// and index are 0. `off` is never complemented, so each set can only be written in one way.
type Node { level: u32, off: Diagram, on: Diagram, next: u32 }

// A remembered intersection.
type Memo { a: Diagram, b: Diagram, both: Diagram }

const leaf = Node { level: 0, off: nothing, on: nothing, next: 0 }
const no_memo = Memo { a: nothing, b: nothing, both: nothing }
const initial_buckets = 256

// Fewer nodes than this fit in the processor's cache, so freeing some would gain nothing.
const first_collection = 1 << 16

pub type Store {
  levels: List<u32>,  // By flag.
  flags: List<Flag>,  // By level, from 1.
  nodes: List<Node>,
  // The free nodes have level 0, and are chained through `next`, which ends at index 0.
  first_free: u32 = 0,
  next_collection: Size = first_collection,  // A node count.
  // A hash table of the nodes. Each bucket is a chain through `next`, which ends at index 0.
  buckets: List<u32>,
  // A hash table in which a new entry replaces the old one. Both tables' sizes are powers of two.
  memos: List<Memo>,
  pub readonly node_count: Size,  // The leaf isn't counted.
  pub readonly budget: Budget,
}
  claim every method { @budget == old @budget }

  // The list never has more nodes than the budget, whether they're in use or free.
  claim @nodes.size - 1 <= @budget

// `order` has each flag once, starting with the one that's tested last.
pub fn Store.new(order: [Flag], budget: Budget) -> Store {
  claim result.budget == budget

  var levels = List.filled(order.size, u32(0))
  for index, flag in order { levels[flag] = u32(index + 1) }
  Store {
    levels,
    flags: order,
    nodes: [leaf],
    buckets: List.filled(initial_buckets, u32(0)),
    memos: List.filled(initial_buckets, no_memo),
    node_count: 0,
    budget,
  }
}

pub fn Diagram.complement(self) -> Diagram { self ^ 1 }

// Returns the combinations in which the flag is on.
pub fn Store.with_flag(edit self, flag: Flag) -> Diagram {
  @decision(@levels[flag], nothing, everything)
}

pub fn Store.intersection(edit self, a: Diagram, b: Diagram) -> Diagram {
  (low, high) = (min(a, b), max(a, b))
  if low == nothing or low == high.complement() { return nothing }
  if low == everything or low == high { return high }

  key = hash(0, low, high)
  memo = @memos[slot(key, @memos.size)]
  if memo.a == low and memo.b == high { return memo.both }

  level = max(@nodes[low.index()].level, @nodes[high.index()].level)
  (low_off, low_on) = @halves(low, level)
  (high_off, high_on) = @halves(high, level)
  off = @intersection(low_off, high_off)
  on = @intersection(low_on, high_on)
  both = @decision(level, off, on)
  @memos[slot(key, @memos.size)] = Memo { a: low, b: high, both }
  both
}

pub fn Store.difference(edit self, a: Diagram, b: Diagram) -> Diagram {
  @intersection(a, b.complement())
}

pub fn Store.union(edit self, a: Diagram, b: Diagram) -> Diagram {
  @intersection(a.complement(), b.complement()).complement()
}

// Going by halves keeps both sides of each union small, which leaves fewer useless nodes behind.
pub fn Store.union_of<T>(edit self, items: [T], set_of: fn(T) -> Diagram) -> Diagram {
  if items.is_empty() { return nothing }
  if items.size == 1 { return set_of(items[0]) }
  first = @union_of(items[..items.size / 2], set_of)
  second = @union_of(items[items.size / 2..], set_of)
  @union(first, second)
}

// The first question that a diagram asks, and the sets that each answer leads to.
pub data Question { flag: Flag, off: Diagram, on: Diagram }

// Returns none for `nothing` and `everything`.
pub fn Store.question(self, set: Diagram) -> Question? {
  level = @nodes[set.index()].level
  if level == 0 { return none }
  (off, on) = @halves(set, level)
  Question { flag: @flags[level - 1], off, on }
}

// Returns what's left of the set when the level's flag is off, and when it's on.
inline fn Store.halves(self, set: Diagram, level: u32) -> (Diagram, Diagram) {
  node = @nodes[set.index()]
  if node.level != level { return (set, set) }
  (node.off ^ set.sign(), node.on ^ set.sign())
}

// Finds or makes the one diagram that has these halves.
inline fn Store.decision(edit self, level: u32, off: Diagram, on: Diagram) -> Diagram {
  if off == on { return off }
  sign = off.sign()
  Diagram(@intern(level, off ^ sign, on ^ sign) << 1) ^ sign
}

fn Store.intern(edit self, level: u32, off: Diagram, on: Diagram) -> u32 {
  bucket = slot(hash(level, off, on), @buckets.size)
  var index = @buckets[bucket]
  while index != 0 {
    node = @nodes[index]
    if node.off == off and node.on == on and node.level == level { return index }
    index = node.next
  }

  if @first_free == 0 {
    if @nodes.size > @budget { fail OverBudget {} }
    index = u32(@nodes.size)
    @nodes.push(leaf)
  } else {
    index = @first_free
    @first_free = @nodes[index].next
  }

  @nodes[index] = Node { level, off, on, next: @buckets[bucket] }
  @buckets[bucket] = index
  @node_count += 1
  if @node_count > @buckets.size { @rebuild_tables(2 * @buckets.size) }
  index
}

// The most nodes that it has held at once.
pub fn Store.peak_node_count(self) -> Int { @nodes.size - 1 }

// Says whether enough nodes have been made since the last collection to pay for another.
pub fn Store.is_due_for_collection(self) -> Bool { @node_count >= @next_collection }

// Frees every node that the roots don't need. They stay as they are, and any other Diagram is void.
pub fn Store.collect(edit self, roots: [Diagram]) {
  var is_needed = List.filled(@nodes.size, false)
  is_needed[0] = true
  for root in roots { mark(@nodes, root, edit is_needed) }

  for index in reverse 1..@nodes.size {
    if is_needed[index] or @nodes[index].is_free() { continue }
    @nodes[index] = Node { ..leaf, next: @first_free }
    @first_free = u32(index)
    @node_count -= 1
  }

  @next_collection = max(max(first_collection, 2 * @node_count), @nodes.size - 1)
  @rebuild_tables(@buckets.size)
}

fn mark(nodes: [Node], set: Diagram, edit is_needed: [Bool]) {
  if is_needed[set.index()] { return }
  is_needed[set.index()] = true
  mark(nodes, nodes[set.index()].off, edit is_needed)
  mark(nodes, nodes[set.index()].on, edit is_needed)
}

// This drops the memos too, since they may name nodes that have been freed.
fn Store.rebuild_tables(edit self, size: Size) {
  @buckets = List.filled(size, u32(0))
  @memos = List.filled(size, no_memo)
  for index in 1..@nodes.size {
    edit node = @nodes[index]
    if node.is_free() { continue }
    bucket = slot(hash(node.level, node.off, node.on), size)
    node.next = @buckets[bucket]
    @buckets[bucket] = u32(index)
  }
}

inline fn Node.is_free(self) -> Bool { @level == 0 }

inline fn Diagram.index(self) -> Int { Int(self >> 1) }

inline fn Diagram.sign(self) -> Diagram { self & 1 }

inline fn hash(level: u32, a: Diagram, b: Diagram) -> u64 {
  factor = u64(0x9e37_79b9_7f4a_7c15)  // 2^64 over the golden ratio.
  key = ((u64(a) << 32) | u64(b)) +% (u64(level) *% factor)
  (key *% factor) ^ key.mul_high(factor)
}

inline fn slot(key: u64, table_size: Size) -> Int { Int(key & u64(table_size - 1)) }
