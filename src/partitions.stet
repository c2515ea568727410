// A binary decision diagram with any number of leaves, which divides all the combinations into
// numbered parts. One part's own diagram is this one with that leaf true and the others false, so
// the alternatives of a value share every node.
//
// The nodes are kept in layers, one for each flag that matters, and an edge always leads to the
// next layer. So an operation is a sweep over arrays, with no recursion and no table that lasts.
import ./diagrams { OverBudget }
import ./numbering { Numbering, first, pair, second }

// A flag's place in the order of the questions. Level 0 is asked first.
pub type Level = u8

// `start` is a position in the edges, and `size` is a number of nodes.
pub data Layer { level: Level, start: u32, size: u32 }

// A layer's nodes differ, and both they and the parts are numbered in the order that edges first
// lead to them. So there's only one way to write each partition.
pub type Partition {
  pub readonly layers: List<Layer> = [],  // The top one is first, and has one node.
  // Each node has its edge for off and then the one for on, as a position in the next layer, or
  // from the last layer as a part.
  pub readonly edges: List<u32> = [],
  pub readonly node_count: Size = 0,
  pub readonly part_count: Size = 1,
}

Partition is Equal

pub fn Partition.undivided() -> Partition { Partition {} }

// The flag is off in part 0, and on in part 1.
pub fn Partition.by_flag(level: Level) -> Partition {
  Partition {
    layers: [Layer { level, start: 0, size: 1 }],
    edges: [0, 1],
    node_count: 1,
    part_count: 2,
  }
}

inline fn Partition.edges_of(self, layer: Layer) -> [u32] {
  @edges[layer.start..Int(layer.start) + 2 * Int(layer.size)]
}

// Returns the number of nodes in a layer, or of parts if it's below the last.
inline fn Partition.width(self, depth: Size) -> Size {
  if depth < @layers.size { @layers[depth].size } else { @part_count }
}

// Goes down two partitions together, and finds the pairs of their nodes that occur together.
pub type Descent {
  a_depth: Size = 0,
  b_depth: Size = 0,
  pub readonly width: Size = 1,
  // These only grow, so that they're allocated just once.
  reached: List<u64> = [0],
  spare: List<u64> = [0],
}

pub fn Descent.new() -> Descent { Descent {} }

pub fn Descent.restart(edit self) {
  (@a_depth, @b_depth, @width) = (0, 0, 1)
  @reached[0] = pair(0, 0)
}

// The pairs of nodes that have been reached, which at the bottom are pairs of parts.
pub fn Descent.pairs(self) -> [u64] { @reached[..@width] }

// Returns none at the bottom.
pub inline fn Descent.next_level(self, a: Partition, b: Partition) -> Level? {
  match (a.layers.get(@a_depth), b.layers.get(@b_depth)) {
    (some(x), some(y)) => min(x.level, y.level)
    (some(x), none) | (none, some(x)) => x.level
    (none, none) => none
  }
}

// Goes down past the next level, and writes where each pair's two edges lead.
pub fn Descent.step(
  edit self,
  edit numbering: Numbering,
  a: Partition,
  b: Partition,
  level: Level,
  edit edges: [u32],
) {
  require edges.size == 2 * @width

  if @spare.size < edges.size { @spare.grow_to(edges.size, 0) }
  from = @reached[..@width]
  edit keys = @spare[..edges.size]
  a_asks = @a_depth < a.layers.size and a.layers[@a_depth].level == level
  b_asks = @b_depth < b.layers.size and b.layers[@b_depth].level == level
  if a_asks and b_asks {
    (xs, ys) = (a.edges_of(a.layers[@a_depth]), b.edges_of(b.layers[@b_depth]))
    follow(from, edit keys, (x, on) => xs[2 * Int(x) + on], (y, on) => ys[2 * Int(y) + on])
  } else if a_asks {
    xs = a.edges_of(a.layers[@a_depth])
    follow(from, edit keys, (x, on) => xs[2 * Int(x) + on], (y, _) => y)
  } else {
    ys = b.edges_of(b.layers[@b_depth])
    follow(from, edit keys, (x, _) => x, (y, on) => ys[2 * Int(y) + on])
  }

  @a_depth += Int(a_asks)
  @b_depth += Int(b_asks)
  @width = numbering.assign_pairs(edit keys, edit edges, a.width(@a_depth), b.width(@b_depth))
  swap(edit @reached, edit @spare)
}

inline fn follow(
  from: [u64],
  edit to: [u64],
  in_a: fn(u32, Int) -> u32,
  in_b: fn(u32, Int) -> u32,
) {
  require to.size == 2 * from.size

  for i, both in from {
    (x, y) = (first(both), second(both))
    to[2 * i] = pair(in_a(x, 0), in_b(y, 0))
    to[2 * i + 1] = pair(in_a(x, 1), in_b(y, 1))
  }
}

// Two partitions laid over each other. It's reused, so its edges may have spare room at the end.
pub type Overlay { pub readonly partition: Partition = Partition {}, descent: Descent = Descent {} }

pub fn Overlay.new() -> Overlay { Overlay {} }

// For each part, the pair of parts that it's the overlap of.
pub fn Overlay.pairs(self) -> [u64] { @descent.pairs() }

// Returns a copy with no spare room.
pub fn Overlay.to_partition(self) -> Partition {
  Partition {
    layers: @partition.layers,
    edges: @partition.edges[..2 * @partition.node_count],
    node_count: @partition.node_count,
    part_count: @partition.part_count,
  }
}

// Makes a part for each overlap of a part of `a` with a part of `b`, in at most `room` nodes.
pub fn Overlay.lay(edit self, edit numbering: Numbering, a: Partition, b: Partition, room: Int) {
  edit made = @partition
  made.layers.clear()
  made.node_count = 0
  @descent.restart()
  while @descent.next_level(a, b) is some(level) {
    start = 2 * made.node_count
    if made.node_count + @descent.width > room { fail OverBudget {} }
    made.node_count += @descent.width
    end = 2 * made.node_count
    if made.edges.size < end { made.edges.grow_to(end, 0) }
    made.layers.push(Layer { level, start: u32(start), size: u32(@descent.width) })
    @descent.step(edit numbering, a, b, level, edit made.edges[start..end])
  }

  made.part_count = @descent.width
}

// Space for merging parts, which only grows.
pub type Merger {
  keys: List<u64> = [],
  ids: List<u32> = [],
  layers: List<Layer> = [],
  edges: List<u32> = [],
}

pub fn Merger.new() -> Merger { Merger {} }

// Merges the parts that have the same label. The labels have to be numbered as they first come.
pub fn Merger.merge(
  edit self,
  edit numbering: Numbering,
  from: Partition,
  labels: [u32],
  label_count: Size,
) -> Partition {
  require labels.size == from.part_count

  if label_count == 1 { return Partition {} }
  if @ids.size < labels.size { @ids.grow_to(labels.size, 0) }
  @ids[..labels.size].copy_from(labels)
  @layers.clear()
  var below = label_count, end = 0
  for layer in reverse from.layers {
    if @keys.size < layer.size { @keys.grow_to(layer.size, 0) }
    if @ids.size < layer.size { @ids.grow_to(layer.size, 0) }
    edit keys = @keys[..layer.size]
    relabel(from.edges_of(layer), @ids, edit keys)
    size = numbering.assign_pairs(edit keys, edit @ids[..layer.size], below, below)

    // A flag that no longer makes a difference needs no layer.
    if size == below and keys[..size].all(key => first(key) == second(key)) { continue }
    if @edges.size < end + 2 * size { @edges.grow_to(end + 2 * size, 0) }
    unpack(keys[..size], edit @edges[end..end + 2 * size])
    @layers.push(Layer { level: layer.level, start: u32(end), size: u32(size) })
    end += 2 * size
    below = size
    if size == 1 { break }
  }

  Partition {
    layers: @layers.reversed(),
    edges: @edges[..end],
    node_count: end / 2,
    part_count: label_count,
  }
}

inline fn relabel(edges: [u32], ids: [u32], edit keys: [u64]) {
  require edges.size == 2 * keys.size

  for i in 0..keys.size { keys[i] = pair(ids[edges[2 * i + 1]], ids[edges[2 * i]]) }
}

inline fn unpack(keys: [u64], edit edges: [u32]) {
  require edges.size == 2 * keys.size

  for i, key in keys { (edges[2 * i], edges[2 * i + 1]) = (second(key), first(key)) }
}
