// Binary decision diagrams, each of which stands for a set of combinations of flags.
//
// They're reduced and ordered, and share their nodes, so two are equal just when their sets are.
part proofs/diagrams

import ./bytecode { Flag }
import ./combination { Combination, untraced }
import ./counting { differ_only_at, ignores }

// Twice a node's index. If the lowest bit is set, it's the complement of that node's set.
pub type Diagram = distinct u32

pub const nothing = Diagram(0)
pub const everything = Diagram(1)

// A number of nodes. With any more, a Diagram would need over 32 bits.
pub type Budget = Int where 0 <= it < 1 << 31

pub data OverBudget {}

// Tests the flag of its level. The nodes below it have lower levels, down to the leaf, whose level
// and index are 0. `off` is never complemented, so each set can only be written in one way.
type Node { level: u32, off: Diagram, on: Diagram, next: u32 }

// A remembered intersection.
type Memo { a: Diagram, b: Diagram, both: Diagram }

const leaf = Node { level: 0, off: nothing, on: nothing, next: 0 }
const no_memo = Memo { a: nothing, b: nothing, both: nothing }
const initial_buckets = 256

// An operation can visit far more pairs than there are nodes, and if it forgets them its time is
// exponential. So the memos double whenever it has worked out this many pairs for each.
const misses_per_memo = 2

// Fewer nodes than this fit in the processor's cache, so freeing some would gain nothing.
const first_collection = 1 << 16

pub type Store {
  levels: List<u32>,  // By flag.
  flags: List<Flag>,  // By level, from 1.
  nodes: List<Node>,
  // The free nodes have level 0, and are chained through `next`, which ends at index 0.
  first_free: u32 = 0,
  next_collection: Size = first_collection,  // A node count.
  // A hash table of the nodes. Each bucket is a chain through `next`, which ends at index 0.
  buckets: List<u32>,
  // A hash table in which a new entry replaces the old one. Both tables' sizes are powers of two.
  memos: List<Memo>,
  misses: Size = 0,  // How many pairs the latest operation didn't find among the memos.
  pub readonly node_count: Size,  // The leaf isn't counted.
  pub readonly budget: Budget,
  free: ProofOnly<List<u32>> = proof_only([]),  // The chain from `first_free`, backward.
  // The claims about values and lanes follow one combination, which could be any.
  pub readonly traced: ProofOnly<Combination>,
}
  claim every method { @budget == old @budget and identical(@traced, old @traced) }

  // The list never has more nodes than the budget, whether they're in use or free.
  claim @nodes.size - 1 <= @budget

  claim are_inverse(@levels, @flags) and are_ordered(@nodes, @flags.size)
  claim is_chain(@nodes, @first_free, @free)

  // What it remembers is never out of date.
  claim every memo in @memos { is_right(memo, @nodes, @flags) }

// The diagram's nodes haven't been freed.
pub spec fn Store.holds(self, set: Diagram) -> Bool { is_live(@nodes, set) }

// The combination is in the set. This is what a diagram means.
pub spec fn Store.has(self, set: Diagram, c: Combination) -> Bool {
  is_member(@nodes, @flags, set, c)
}

pub spec fn Store.traces(self, set: Diagram) -> Bool { @has(set, @traced) }

// It still holds the diagram, with the same members as before.
pub spec fn Store.keeps(self, before: Store, set: Diagram) -> Bool {
  @holds(set) and every c: Combination { @has(set, c) == before.has(set, c) }
}

pub spec fn Store.keeps_all(self, before: Store) -> Bool {
  @flags == before.flags and identical(@traced, before.traced) and every set: Diagram {
    if before.holds(set) { @keeps(before, set) }
  }
}

// A diagram only asks about the flags whose rank is at most its own.
pub spec fn Store.rank(self, set: Diagram) -> Int { level_of(@nodes, set) }

pub spec fn Store.rank_of_flag(self, flag: Int) -> Int { @levels.get(flag) else 0 }

pub fn Store.flag_count(self) -> Size { @flags.size }

// `order` has each flag once, starting with the one that's tested last.
pub fn Store.new(
  order: [Flag],
  budget: Budget,
  traced: ProofOnly<Combination> = untraced(),
) -> Store {
  claim result.budget == budget
    and result.flag_count() == order.size
    and identical(result.traced, traced)

  var levels = List.filled(order.size, u32(0))
  for index, flag in order {
    invariant levels.size == order.size and levels.count(level => level == 0) == order.size - index
    invariant every f, level in levels { level == 0 or (level <= index and order[level - 1] == f) }

    if levels[flag] != 0 { panic("the order has each flag once") }
    levels[flag] = u32(index + 1)
  }

  Store {
    levels,
    flags: order,
    nodes: [leaf],
    buckets: List.filled(initial_buckets, u32(0)),
    memos: List.filled(initial_buckets, no_memo),
    node_count: 0,
    budget,
    traced,
  }
}

pub fn Diagram.complement(self) -> Diagram {
  claim result.index() == @index() and result.is_complement() != @is_complement()

  self ^ 1
}

// Returns the combinations in which the flag is on.
pub fn Store.with_flag(edit self, flag: Flag) -> Diagram {
  claim @keeps_all(old self)
  claim if succeeds {
    @holds(result) and every c: Combination { @has(result, c) == c.is_on(flag) }
  }

  @decision(@levels[flag], nothing, everything)
}

pub fn Store.intersection(edit self, a: Diagram, b: Diagram) -> Diagram {
  claim @keeps_all(old self)
  claim if succeeds and (old self).holds(a) and (old self).holds(b) {
    @holds(result) and every c: Combination { @has(result, c) == (@has(a, c) and @has(b, c)) }
  }

  @misses = 0
  @intersect(a, b)
}

fn Store.intersect(edit self, a: Diagram, b: Diagram) -> Diagram {
  claim @keeps_all(old self) and are_among(old @nodes, @nodes)
  claim if succeeds and (old self).holds(a) and (old self).holds(b) {
    @holds(result)
      and level_of(@nodes, result) <= max(level_of(@nodes, a), level_of(@nodes, b))
      and every c: Combination { @has(result, c) == (@has(a, c) and @has(b, c)) }
  }

  (low, high) = (min(a, b), max(a, b))
  if low == nothing or low == high.complement() { return nothing }
  if low == everything or low == high { return high }

  key = hash(0, low, high)
  memo = @memos[slot(key, @memos.size)]
  if memo.a == low and memo.b == high { return memo.both }

  @misses += 1
  if @misses > misses_per_memo * @memos.size { @memos = List.filled(2 * @memos.size, no_memo) }

  (low_level, high_level) = (@nodes[low.index()].level, @nodes[high.index()].level)
  if min(low_level, high_level) == 0 { panic("a diagram isn't used once it has been freed") }
  level = max(low_level, high_level)
  (low_off, low_on) = @halves(low, level)
  (high_off, high_on) = @halves(high, level)
  off = @intersect(low_off, high_off)
  on = @intersect(low_on, high_on)
  both = @decision(level, off, on)
  @memos[slot(key, @memos.size)] = Memo { a: low, b: high, both }
  both
}

pub fn Store.difference(edit self, a: Diagram, b: Diagram) -> Diagram {
  claim @keeps_all(old self)
  claim if succeeds and (old self).holds(a) and (old self).holds(b) {
    @holds(result) and every c: Combination { @has(result, c) == (@has(a, c) and not @has(b, c)) }
  }

  @intersection(a, b.complement())
}

pub fn Store.union(edit self, a: Diagram, b: Diagram) -> Diagram {
  claim @keeps_all(old self)
  claim if succeeds and (old self).holds(a) and (old self).holds(b) {
    @holds(result) and every c: Combination { @has(result, c) == (@has(a, c) or @has(b, c)) }
  }

  @intersection(a.complement(), b.complement()).complement()
}

// Going by halves keeps both sides of each union small, which leaves fewer useless nodes behind.
pub fn Store.union_of<T>(edit self, items: [T], set_of: fn(T) -> Diagram) -> Diagram {
  claim @keeps_all(old self)
  claim if succeeds and every item in items { (old self).holds(set_of(item)) } {
    @holds(result) and every c: Combination {
      @has(result, c) == any item in items { @has(set_of(item), c) }
    }
  }

  if items.is_empty() { return nothing }
  if items.size == 1 { return set_of(items[0]) }
  first = @union_of(items[..items.size / 2], set_of)
  second = @union_of(items[items.size / 2..], set_of)
  @union(first, second)
}

// The first question that a diagram asks, and the sets that each answer leads to.
pub data Question { flag: Flag, off: Diagram, on: Diagram }

pub spec fn Store.first_question(self, set: Diagram) -> Question? {
  node = @nodes.get(set.index()) else leaf
  if node.is_free() { return none }
  flag = @flags.get(node.level - 1) else 0
  Question { flag, off: node.off.signed_as(set), on: node.on.signed_as(set) }
}

pub spec fn Store.is_answered(self, set: Diagram, asked: Question) -> Bool {
  asked.flag < @flag_count()
    and @rank_of_flag(asked.flag) == @rank(set) <= @flag_count()
    and asked.off != asked.on
    and are_halves(@nodes, @flags, set, @rank(set), asked.off, asked.on)
    and @flags.get(@rank(set) - 1) == asked.flag
}

pub proof fn ignores_higher(store: Store, set: Diagram, flag: Int) {
  require store.rank(set) < store.rank_of_flag(flag)
  claim ignores(c => store.has(set, c), flag)

  ignores_below(store, flag, store.rank(set))
}

// Returns none for `nothing` and `everything`.
pub fn Store.question(self, set: Diagram) -> Question? {
  claim result == @first_question(set)
  claim if result is some(asked) {
    @holds(set) and @is_answered(set, asked)
  } else {
    @rank(set) == 0
  }

  level = @nodes[set.index()].level
  if level == 0 { return none }
  (off, on) = @halves(set, level)
  Question { flag: @flags[level - 1], off, on }
}

// Returns what's left of the set when the level's flag is off, and when it's on.
inline fn Store.halves(self, set: Diagram, level: u32) -> (Diagram, Diagram) {
  proved require @holds(set) and 1 <= level and level_of(@nodes, set) <= level
  claim are_halves(@nodes, @flags, set, level, result.0, result.1)

  node = @nodes[set.index()]
  if node.level != level { return (set, set) }
  (node.off.signed_as(set), node.on.signed_as(set))
}

// Finds or makes the one diagram that has these halves.
inline fn Store.decision(edit self, level: u32, off: Diagram, on: Diagram) -> Diagram {
  proved require level <= @flags.size
    and is_below(@nodes, off, level)
    and is_below(@nodes, on, level)
  claim @keeps_all(old self) and are_among(old @nodes, @nodes)
  claim if succeeds {
    is_below(@nodes, result, level + 1) and are_halves(@nodes, @flags, result, level, off, on)
  }

  if off == on { return off }
  diagram_at(@intern(level, off.signed_as(off), on.signed_as(off))).signed_as(off)
}

fn Store.intern(edit self, level: u32, off: Diagram, on: Diagram) -> u32 {
  proved require level <= @flags.size
    and is_below(@nodes, off, level)
    and is_below(@nodes, on, level)
  proved require off != on
  claim @keeps_all(old self) and are_among(old @nodes, @nodes)
  claim if succeeds {
    @nodes.get(result) is some(node) and node.is_of(level, off, on)
  }

  spec before = @nodes
  bucket = slot(hash(level, off, on), @buckets.size)
  var index = @buckets[bucket]
  while index != 0 {
    node = @nodes[index]
    if node.off == off and node.on == on and node.level == level { return index }
    index = node.next
  }

  if @first_free == 0 {
    if @nodes.size > @budget { fail OverBudget {} }
    index = u32(@nodes.size)
    @nodes.push(leaf)
  } else {
    index = @first_free
    @first_free = @nodes[index].next
    @free = proof_only(@free[..@free.size - 1])
  }

  @nodes[index] = Node { level, off, on, next: @buckets[bucket] }
  @buckets[bucket] = index
  @node_count += 1
  if @node_count > @buckets.size {
    @buckets = new_buckets(edit @nodes, 2 * @buckets.size)
    @memos = List.filled(max(@memos.size, @buckets.size), no_memo)
  }

  proof same_members(before, @nodes, @flags, @flags.size)
  index
}

// The most nodes that it has held at once.
pub fn Store.peak_node_count(self) -> Int { @nodes.size - 1 }

// Says whether enough nodes have been made since the last collection to pay for another.
pub fn Store.is_due_for_collection(self) -> Bool { @node_count >= @next_collection }

// Frees every node that the roots don't need. They stay as they are, and any other Diagram is void.
pub fn Store.collect(edit self, roots: [Diagram]) {
  claim @flags == old @flags
  claim every root in roots {
    if (old self).holds(root) { @keeps(old self, root) }
  }

  var is_needed = List.filled(@nodes.size, false)
  is_needed[0] = true
  for done, root in roots {
    invariant every i, node in @nodes { i == 0 or not is_needed[i] or is_closed(node, is_needed) }
    invariant every i in 0..done { is_needed.get(roots[i].index()) == true }

    mark(@nodes, root, edit is_needed)
  }

  spec before = @nodes
  for index in reverse 1..@nodes.size {
    invariant @nodes.size == before.size and is_chain(@nodes, @first_free, @free)
    invariant every i, node in @nodes {
      if i < index or is_needed[i] { node == before[i] } else { node.is_free() }
    }

    if is_needed[index] or @nodes[index].is_free() { continue }
    @nodes[index] = Node { ..leaf, next: @first_free }
    @first_free = u32(index)
    @free = proof_only(@free + [@first_free])
    @node_count -= 1
  }

  @next_collection = max(max(first_collection, 2 * @node_count), @nodes.size - 1)
  @buckets = new_buckets(edit @nodes, @buckets.size)

  // The memos may name nodes that have been freed. If one operation needed many more, clearing
  // them all would slow every later collection.
  @memos.truncate(@buckets.size)
  @memos.fill(no_memo)
  proof same_members(@nodes, before, @flags, @flags.size)
}

fn mark(nodes: [Node], set: Diagram, edit is_needed: [Bool]) {
  proved require is_needed.size == nodes.size
  claim is_needed[set.index()]
  claim every i, node in nodes {
    if (old is_needed)[i] { is_needed[i] } else { not is_needed[i] or is_closed(node, is_needed) }
  }

  if is_needed[set.index()] { return }
  is_needed[set.index()] = true
  mark(nodes, nodes[set.index()].off, edit is_needed)
  mark(nodes, nodes[set.index()].on, edit is_needed)
}

// Chains the nodes that are in use into a hash table of this size.
fn new_buckets(edit nodes: [Node], size: Size) -> List<u32> {
  claim every i, node in nodes { is_rechained((old nodes)[i], node) }

  var buckets = List.filled(size, u32(0))
  for index in 1..nodes.size {
    invariant every i, node in nodes { is_rechained((old nodes)[i], node) }

    edit node = nodes[index]
    if node.is_free() { continue }
    bucket = slot(hash(node.level, node.off, node.on), size)
    node.next = buckets[bucket]
    buckets[bucket] = u32(index)
  }

  buckets
}

inline fn Node.is_free(self) -> Bool { @level == 0 }

inline fn diagram_at(index: u32) -> Diagram {
  proved require index < 1 << 31
  claim result.index() == index and not result.is_complement()

  Diagram(index << 1)
}

inline fn Diagram.index(self) -> Int { Int(self >> 1) }

spec fn Diagram.is_complement(self) -> Bool { u32(self) % 2 == 1 }

// Complements it if the other is a complement.
inline fn Diagram.signed_as(self, other: Diagram) -> Diagram {
  claim result.index() == @index()
  claim result.is_complement() == (@is_complement() != other.is_complement())

  self ^ (other & 1)
}

inline fn hash(level: u32, a: Diagram, b: Diagram) -> u64 {
  factor = u64(0x9e37_79b9_7f4a_7c15)  // 2^64 over the golden ratio.
  key = ((u64(a) << 32) | u64(b)) +% (u64(level) *% factor)
  (key *% factor) ^ key.mul_high(factor)
}

inline fn slot(key: u64, table_size: Size) -> Int { Int(key & u64(table_size - 1)) }
