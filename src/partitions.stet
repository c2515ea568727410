// A binary decision diagram with any number of leaves, which divides all the combinations into
// numbered parts. One part's own diagram is this one with that leaf true and the others false, so
// the alternatives of a value share every node.
//
// The nodes are kept in layers, one for each flag that matters, and an edge always leads to the
// next layer. So an operation is a sweep over arrays, with no recursion and no table that lasts.
import ./diagrams { OverBudget }
import ./numbering { Numbering, first, number_directly, pair, second }
import ./scratch { make_room }

// A flag's place in the order of the questions. Level 0 is asked first.
pub type Level = u8

// A pair of edges, for off and for on. Each is a position in the next layer, or from the last layer
// a part.
pub type Node = u64

// `start` is a position in the partition's nodes.
pub data Layer { level: Level, start: u32, size: u32 }

// A layer's nodes differ, and both they and the parts are numbered in the order that edges first
// lead to them. So there's only one way to write each partition.
pub type Partition {
  pub readonly layers: List<Layer> = [],  // The top one is first, and has one node.
  pub readonly nodes: List<Node> = [],
  pub readonly node_count: Size = 0,
  pub readonly part_count: Size = 1,
}

Partition is Equal

pub fn Partition.undivided() -> Partition { Partition {} }

// The flag is off in part 0, and on in part 1.
pub fn Partition.by_flag(level: Level) -> Partition {
  Partition {
    layers: [Layer { level, start: 0, size: 1 }],
    nodes: [pair(0, 1)],
    node_count: 1,
    part_count: 2,
  }
}

pub inline fn Partition.nodes_of(self, layer: Layer) -> [Node] {
  @nodes[layer.start..Int(layer.start) + Int(layer.size)]
}

// Returns the number of nodes in a layer, or of parts if it's below the last.
inline fn Partition.width(self, depth: Size) -> Size {
  if depth < @layers.size { @layers[depth].size } else { @part_count }
}

// A node or a part from each of two partitions.
pub data Pair { a: u32, b: u32 }

const top = Pair { a: 0, b: 0 }

// Goes down two partitions together, and finds the pairs of their nodes that occur together.
type Descent {
  a_depth: Size = 0,
  b_depth: Size = 0,
  width: Size = 1,
  // These only grow, so that they're allocated just once.
  reached: List<Pair> = [top],
  spare: List<Pair> = [top],
  hashing: Hashing = Hashing {},
}

fn Descent.restart(edit self) {
  (@a_depth, @b_depth, @width) = (0, 0, 1)
  @reached[0] = top
}

// The pairs of nodes that have been reached, which at the bottom are pairs of parts.
fn Descent.pairs(self) -> [Pair] { @reached[..@width] }

// Returns none at the bottom.
inline fn Descent.next_level(self, a: Partition, b: Partition) -> Level? {
  match (a.layers.get(@a_depth), b.layers.get(@b_depth)) {
    (some(x), some(y)) => min(x.level, y.level)
    (some(x), none) | (none, some(x)) => x.level
    (none, none) => none
  }
}

// A larger table than this misses the cache so often that hashing is faster.
const max_direct_entries = 1 << 18

// Goes down past the next level, and writes the node of each pair that had been reached.
fn Descent.step(
  edit self,
  edit numbering: Numbering,
  a: Partition,
  b: Partition,
  level: Level,
  edit nodes: [Node],
) {
  require nodes.size == @width

  a_asks = @a_depth < a.layers.size and a.layers[@a_depth].level == level
  b_asks = @b_depth < b.layers.size and b.layers[@b_depth].level == level
  xs = if a_asks { a.nodes_of(a.layers[@a_depth]) } else { a.nodes[..0] }
  ys = if b_asks { b.nodes_of(b.layers[@b_depth]) } else { b.nodes[..0] }
  @a_depth += Int(a_asks)
  @b_depth += Int(b_asks)
  (a_width, b_width) = (a.width(@a_depth), b.width(@b_depth))
  make_room(edit @spare, 2 * nodes.size, top)
  from = @reached[..nodes.size]
  edit to = @spare[..2 * nodes.size]
  if @b_depth == 0 {
    // Above all of b's layers, the pairs are just a's nodes.
    nodes.copy_from(xs)
    for i, edit reached in to[..a_width] { reached = Pair { a: u32(i), b: 0 } }
    @width = a_width
  } else if a_width * b_width > max_direct_entries {
    @width = @hashing.follow(edit numbering, from, xs, ys, edit nodes, edit to)
  } else {
    @width = numbering.lend(a_width * b_width, to.size, (edit table, base) => {
      stride = u32(b_width)
      if a_asks and b_asks {
        follow(
          edit table,
          base,
          stride,
          from,
          x => edges(xs[x]),
          y => edges(ys[y]),
          edit nodes,
          edit to,
        )
      } else if a_asks {
        follow(edit table, base, stride, from, x => edges(xs[x]), y => (y, y), edit nodes, edit to)
      } else {
        follow(edit table, base, stride, from, x => (x, x), y => edges(ys[y]), edit nodes, edit to)
      }
    })
  }

  swap(edit @reached, edit @spare)
}

inline fn follow(
  edit table: [u32],
  base: u32,
  stride: u32,
  from: [Pair],
  in_a: fn(u32) -> (u32, u32),
  in_b: fn(u32) -> (u32, u32),
  edit nodes: [Node],
  edit to: [Pair],
) -> Size {
  require nodes.size == from.size, to.size == 2 * from.size

  var count = u64(0)
  for i, pair_above in from {
    (x, y) = (in_a(pair_above.a), in_b(pair_above.b))
    to[count] = Pair { a: x.0, b: y.0 }
    off = number_directly(edit table, base, u64(x.0) * u64(stride) + u64(y.0), edit count)
    to[count] = Pair { a: x.1, b: y.1 }
    on = number_directly(edit table, base, u64(x.1) * u64(stride) + u64(y.1), edit count)
    nodes[i] = pair(off, on)
  }

  Size(count)
}

// Space for layers that are too wide to have an entry for each pair.
type Hashing { keys: List<u64> = [], distinct: List<u64> = [], ids: List<u32> = [] }

// A side whose nodes are left out doesn't ask about the flag.
fn Hashing.follow(
  edit self,
  edit numbering: Numbering,
  from: [Pair],
  xs: [Node],
  ys: [Node],
  edit nodes: [Node],
  edit to: [Pair],
) -> Size {
  make_room(edit @keys, to.size, 0)
  make_room(edit @distinct, to.size, 0)
  make_room(edit @ids, to.size, 0)
  edit keys = @keys[..to.size]
  for i, above in from {
    x = if xs.is_empty() { (above.a, above.a) } else { edges(xs[above.a]) }
    y = if ys.is_empty() { (above.b, above.b) } else { edges(ys[above.b]) }
    (keys[2 * i], keys[2 * i + 1]) = (pair(x.0, y.0), pair(x.1, y.1))
  }

  edit ids = @ids[..to.size]
  count = numbering.assign(i => keys[i], edit ids, edit @distinct[..to.size], new_is_rare: false)
  for i, edit node in nodes { node = pair(ids[2 * i], ids[2 * i + 1]) }
  for i, key in @distinct[..count] { to[i] = Pair { a: first(key), b: second(key) } }
  count
}

inline fn edges(node: Node) -> (u32, u32) { (first(node), second(node)) }

// Two partitions laid over each other. It's reused, so its nodes may have spare room at the end.
pub type Overlay { pub readonly partition: Partition = Partition {}, descent: Descent = Descent {} }

pub fn Overlay.new() -> Overlay { Overlay {} }

// For each part, the pair of parts that it's the overlap of.
pub fn Overlay.pairs(self) -> [Pair] { @descent.pairs() }

// Returns a copy with no spare room.
pub fn Overlay.to_partition(self) -> Partition {
  Partition {
    layers: @partition.layers,
    nodes: @partition.nodes[..@partition.node_count],
    node_count: @partition.node_count,
    part_count: @partition.part_count,
  }
}

// Makes a part for each overlap of a part of `a` with a part of `b`, in at most `room` nodes.
pub fn Overlay.lay(edit self, edit numbering: Numbering, a: Partition, b: Partition, room: Int) {
  edit made = @partition
  made.layers.clear()
  made.node_count = 0
  @descent.restart()
  while @descent.next_level(a, b) is some(level) {
    (start, end) = (made.node_count, made.node_count + @descent.width)
    if end > room { fail OverBudget {} }
    made.node_count = end
    make_room(edit made.nodes, end, 0)
    made.layers.push(Layer { level, start: u32(start), size: u32(@descent.width) })
    @descent.step(edit numbering, a, b, level, edit made.nodes[start..end])
  }

  made.part_count = @descent.width
}

// Goes down as `lay` does and leaves the same pairs, but keeps no partition. `visit` is given each
// layer's level and nodes, and the width below it. A layer may have `room` nodes.
pub fn Overlay.visit_layers(
  edit self,
  edit numbering: Numbering,
  a: Partition,
  b: Partition,
  room: Int,
  visit: fn(Level, [Node], Size),
) {
  @descent.restart()
  while @descent.next_level(a, b) is some(level) {
    width = @descent.width
    if width > room { fail OverBudget {} }
    make_room(edit @partition.nodes, width, 0)
    @descent.step(edit numbering, a, b, level, edit @partition.nodes[..width])
    visit(level, @partition.nodes[..width], @descent.width)
  }
}

// Space for merging parts, which only grows.
pub type Merger {
  below: List<u32> = [],
  ids: List<u32> = [],
  layers: List<Layer> = [],
  nodes: List<Node> = [],
}

pub fn Merger.new() -> Merger { Merger {} }

// Merges the parts that have the same label. The labels have to be numbered as they first come.
pub fn Merger.merge(
  edit self,
  edit numbering: Numbering,
  from: Partition,
  labels: [u32],
  label_count: Size,
) -> Partition {
  require labels.size == from.part_count

  if label_count == 1 { return Partition {} }
  make_room(edit @below, labels.size, 0)
  @below[..labels.size].copy_from(labels)
  @layers.clear()

  // The width of the layer below, before and after merging.
  var was = labels.size, width = label_count, end = 0
  for layer in reverse from.layers {
    make_room(edit @ids, layer.size, 0)
    make_room(edit @nodes, end + layer.size, 0)
    edit nodes = @nodes[end..end + layer.size]

    // Above a layer in which nothing merged, nothing changes.
    if width == was {
      nodes.copy_from(from.nodes_of(layer))
      @layers.push(Layer { ..layer, start: u32(end) })
      end += layer.size
      continue
    }

    size = merge_layer(
      edit numbering,
      from.nodes_of(layer),
      @below,
      edit @ids[..layer.size],
      edit nodes,
      new_is_rare: 8 * width < was,
    )

    swap(edit @below, edit @ids)
    was = layer.size

    // A flag that no longer makes a difference needs no layer.
    if size == width and nodes[..size].all(node => first(node) == second(node)) { continue }
    @layers.push(Layer { level: layer.level, start: u32(end), size: u32(size) })
    end += size
    width = size
    if size == 1 { break }
  }

  Partition {
    layers: @layers.reversed(),
    nodes: @nodes[..end],
    node_count: end,
    part_count: label_count,
  }
}

fn merge_layer(
  edit numbering: Numbering,
  nodes: [Node],
  below: [u32],
  edit ids: [u32],
  edit merged: [Node],
  new_is_rare: Bool,
) -> Size {
  require ids.size == nodes.size, merged.size == nodes.size

  numbering.assign(
    i => pair(below[first(nodes[i])], below[second(nodes[i])]),
    edit ids,
    edit merged,
    new_is_rare,
  )
}
