// A binary decision diagram with any number of leaves, which divides all the combinations into
// numbered parts. One part's own diagram is this one with that leaf true and the others false, so
// the alternatives of a value share every node.
//
// The nodes are kept in layers, one for each flag that matters, and an edge always leads to the
// next layer. So an operation is a sweep over arrays, with no recursion and no table that lasts.
part proofs/partitions

import ./combination { Combination }
import ./counting { differ_only_at }
import ./diagrams { OverBudget }
import ./numbering {
  Numbering, all_differ, are_all_used, are_below, are_in_place, are_labels, first, number_directly,
  pair, second,
}
import ./scratch { make_room }

// A flag's place in the order of the questions. Level 0 is asked first.
pub type Level = u8

// A pair of edges, for off and for on. Each is a position in the next layer, or from the last layer
// a part.
pub type Node = u64

// `start` is a position in the partition's nodes.
pub data Layer { level: Level, start: u32, size: u32 }

// A layer's nodes differ, and both they and the parts are numbered in the order that edges first
// lead to them. So there's only one way to write each partition.
pub type Partition {
  pub readonly layers: List<Layer> = [],  // The top one is first, and has one node.
  pub readonly nodes: List<Node> = [],
  pub readonly node_count: Size = 0,
  pub readonly part_count: Size = 1,
}

Partition is Equal

pub spec fn child(node: Node, is_on: Bool) -> u32 {
  if is_on { second(node) } else { first(node) }
}

// Where a combination is once it has gone past this many layers.
pub spec fn position(layers: [Layer], nodes: [Node], depth: Int, c: Combination) -> Int {
  decreases depth
  claim 0 <= result < 1 << 32

  if depth <= 0 or depth > layers.size { return 0 }
  (layer, at) = (layers[depth - 1], position(layers, nodes, depth - 1, c))
  if at >= layer.size { return 0 }
  child(nodes.get(layer.start + at) else 0, c.is_on(layer.level))
}

// The part that a combination is in. This is what a partition means.
pub spec fn Partition.part(self, c: Combination) -> Int {
  position(@layers, @nodes, @layers.size, c)
}

// It has one node at the top, asks about each flag at most once, and no edge leads nowhere.
pub spec fn Partition.is_sound(self) -> Bool {
  are_linked(@layers, @nodes, @node_count, @part_count)
}

pub proof fn every_combination_has_a_part(partition: Partition, c: Combination) {
  about partition.part(c)
  claim if partition.is_sound() { partition.part(c) < partition.part_count }
}

pub fn Partition.undivided() -> Partition { Partition {} }

// The flag is off in part 0, and on in part 1.
pub fn Partition.by_flag(level: Level) -> Partition {
  claim result.is_sound() and result.part_count == 2 and result.nodes.size == result.node_count
  claim every c: Combination { result.part(c) == Int(c.is_on(level)) }

  Partition {
    layers: [Layer { level, start: 0, size: 1 }],
    nodes: [pair(0, 1)],
    node_count: 1,
    part_count: 2,
  }
}

pub inline fn Partition.nodes_of(self, layer: Layer) -> [Node] {
  @nodes[layer.start..Int(layer.start) + Int(layer.size)]
}

// Returns the number of nodes in a layer, or of parts if it's below the last.
inline fn Partition.width(self, depth: Size) -> Size {
  if depth < @layers.size { @layers[depth].size } else { @part_count }
}

// A node or a part from each of two partitions.
pub data Pair { a: u32, b: u32 }

const top = Pair { a: 0, b: 0 }

pub spec fn Pair.is_of(self, a: Int, b: Int) -> Bool { @a == a and @b == b }

// Goes down two partitions together, and finds the pairs of their nodes that occur together.
type Descent {
  a_depth: Size = 0,
  b_depth: Size = 0,
  width: Size = 1,
  // These only grow, so that they're allocated just once.
  reached: List<Pair> = [top],
  spare: List<Pair> = [top],
  hashing: Hashing = Hashing {},
}

fn Descent.restart(edit self) {
  (@a_depth, @b_depth, @width) = (0, 0, 1)
  @reached[0] = top
}

// The pairs of nodes that have been reached, which at the bottom are pairs of parts.
fn Descent.pairs(self) -> [Pair] { @reached[..@width] }

// Returns none at the bottom.
inline fn Descent.next_level(self, a: Partition, b: Partition) -> Level? {
  match (a.layers.get(@a_depth), b.layers.get(@b_depth)) {
    (some(x), some(y)) => min(x.level, y.level)
    (some(x), none) | (none, some(x)) => x.level
    (none, none) => none
  }
}

// A larger table than this misses the cache so often that hashing is faster, unless many of its
// pairs occur. They do when a rollout's rules have little to do with the program.
const max_direct_entries = 1 << 18
const entries_per_edge = 8

// Goes down past the next level, and writes the node of each pair that had been reached.
fn Descent.step(
  edit self,
  edit numbering: Numbering,
  a: Partition,
  b: Partition,
  level: Level,
  edit nodes: [Node],
) {
  require nodes.size == @width
  proved require a.is_sound() and b.is_sound() and @is_within(a, b) and @is_next(a, b, level)
  claim @is_within(a, b) and @is_past(a, b, level) and lead_below(nodes, @width)
  claim @a_depth == old @a_depth + Int(asks(a, old @a_depth, level))
  claim @b_depth == old @b_depth + Int(asks(b, old @b_depth, level))
  claim every i in 0..nodes.size {
    every c: Combination {
      if (old self).has_at(i, a, b, c) { @has_at(child(nodes[i], c.is_on(level)), a, b, c) }
    }
  }

  a_asks = @a_depth < a.layers.size and a.layers[@a_depth].level == level
  b_asks = @b_depth < b.layers.size and b.layers[@b_depth].level == level
  xs = if a_asks { a.nodes_of(a.layers[@a_depth]) } else { a.nodes[..0] }
  ys = if b_asks { b.nodes_of(b.layers[@b_depth]) } else { b.nodes[..0] }
  @a_depth += Int(a_asks)
  @b_depth += Int(b_asks)
  (a_width, b_width) = (a.width(@a_depth), b.width(@b_depth))
  make_room(edit @spare, 2 * nodes.size, top)
  from = @reached[..nodes.size]
  edit to = @spare[..2 * nodes.size]
  if @b_depth == 0 {
    // Above all of b's layers, the pairs are just a's nodes.
    nodes.copy_from(xs)
    for i, edit reached in to[..a_width] { reached = Pair { a: u32(i), b: 0 } }
    @width = a_width
  } else if a_width * b_width > max(max_direct_entries, entries_per_edge * to.size) {
    @width = @hashing.follow(edit numbering, from, xs, ys, edit nodes, edit to)
  } else {
    @width = numbering.lend(a_width * b_width, to.size, (edit table, base) => {
      stride = u32(b_width)
      if a_asks and b_asks {
        follow(
          edit table,
          base,
          stride,
          from,
          x => edges(xs[x]),
          y => edges(ys[y]),
          edit nodes,
          edit to,
        )
      } else if a_asks {
        follow(edit table, base, stride, from, x => edges(xs[x]), y => (y, y), edit nodes, edit to)
      } else {
        follow(edit table, base, stride, from, x => (x, x), y => edges(ys[y]), edit nodes, edit to)
      }
    })
  }

  prove all_differ(to[..@width])
  swap(edit @reached, edit @spare)
}

inline fn follow(
  edit table: [u32],
  base: u32,
  stride: u32,
  from: [Pair],
  in_a: fn(u32) -> (u32, u32),
  in_b: fn(u32) -> (u32, u32),
  edit nodes: [Node],
  edit to: [Pair],
) -> Size {
  require nodes.size == from.size, to.size == 2 * from.size
  proved require are_below(table, base) and base + to.size < 1 << 32
  proved require every above in from { in_b(above.b).0 < stride and in_b(above.b).1 < stride }

  var count = u64(0)
  for i, pair_above in from {
    // The table has an entry for just the pairs that have been found.
    invariant count <= 2 * i and is_numbered(table, base, stride, to[..count])
    invariant every j in 0..i {
      first(nodes[j]) < count
        and second(nodes[j]) < count
        and to[first(nodes[j])].is_of(in_a(from[j].a).0, in_b(from[j].b).0)
        and to[second(nodes[j])].is_of(in_a(from[j].a).1, in_b(from[j].b).1)
    }

    (x, y) = (in_a(pair_above.a), in_b(pair_above.b))
    off = number_pair(edit table, base, stride, Pair { a: x.0, b: y.0 }, edit to, edit count)
    on = number_pair(edit table, base, stride, Pair { a: x.1, b: y.1 }, edit to, edit count)
    nodes[i] = pair(off, on)
  }

  Size(count)
}

// Returns the pair's place among the first `count`, and adds it to them if it's new.
inline fn number_pair(
  edit table: [u32],
  base: u32,
  stride: u32,
  both: Pair,
  edit pairs: [Pair],
  edit count: u64,
) -> u32 {
  proved require count < pairs.size and base + pairs.size < 1 << 32 and both.b < stride
  proved require is_numbered(table, base, stride, pairs[..count])
  claim old count <= count <= old count + 1 and is_numbered(table, base, stride, pairs[..count])
  claim result < count and pairs[result] == both
  claim every i in 0..old count { pairs[i] == (old pairs)[i] }

  pairs[count] = both
  number_directly(edit table, base, u64(both.a) * u64(stride) + u64(both.b), edit count)
}

// Space for layers that are too wide to have an entry for each pair.
type Hashing { keys: List<u64> = [], distinct: List<u64> = [], ids: List<u32> = [] }

// A side whose nodes are left out doesn't ask about the flag.
fn Hashing.follow(
  edit self,
  edit numbering: Numbering,
  from: [Pair],
  xs: [Node],
  ys: [Node],
  edit nodes: [Node],
  edit to: [Pair],
) -> Size {
  require nodes.size == from.size, to.size == 2 * from.size
  claim result <= to.size and are_followed(from, xs, ys, nodes, to[..result])
  claim all_differ(to[..result])
  claim every found in to[..result] {
    any above in from {
      found == moved(above, xs, ys, false) or found == moved(above, xs, ys, true)
    }
  }

  make_room(edit @keys, to.size, 0)
  make_room(edit @distinct, to.size, 0)
  make_room(edit @ids, to.size, 0)
  edit keys = @keys[..to.size]
  for i, above in from {
    invariant every j in 0..2 * i {
      moved(from[j / 2], xs, ys, j % 2 == 1).is_of(first(keys[j]), second(keys[j]))
    }

    x = if xs.is_empty() { (above.a, above.a) } else { edges(xs[above.a]) }
    y = if ys.is_empty() { (above.b, above.b) } else { edges(ys[above.b]) }
    (keys[2 * i], keys[2 * i + 1]) = (pair(x.0, y.0), pair(x.1, y.1))
  }

  edit ids = @ids[..to.size]
  count = numbering.assign(i => keys[i], edit ids, edit @distinct[..to.size], new_is_rare: false)
  for i, edit node in nodes { node = pair(ids[2 * i], ids[2 * i + 1]) }
  for i, key in @distinct[..count] { to[i] = Pair { a: first(key), b: second(key) } }
  count
}

inline fn edges(node: Node) -> (u32, u32) { (first(node), second(node)) }

// Two partitions laid over each other. It's reused, so its nodes may have spare room at the end.
pub type Overlay { pub readonly partition: Partition = Partition {}, descent: Descent = Descent {} }

pub fn Overlay.new() -> Overlay { Overlay {} }

// For each part, the pair of parts that it's the overlap of.
pub fn Overlay.pairs(self) -> [Pair] { @descent.pairs() }

// Each combination's part stands for its parts in `a` and in `b`, and no two stand for the same.
pub spec fn Overlay.is_of(self, a: Partition, b: Partition) -> Bool {
  @partition.is_sound()
    and @partition.part_count == @descent.width <= @descent.reached.size
    and all_differ(@descent.reached[..@descent.width])
    and every c: Combination {
      @partition.part(c) < @descent.width
        and @descent.reached[@partition.part(c)].is_of(a.part(c), b.part(c))
    }
}

// Returns a copy with no spare room.
pub fn Overlay.to_partition(self) -> Partition {
  proved require @partition.is_sound()
  claim result.is_sound() and result.part_count == @partition.part_count
  claim every c: Combination { result.part(c) == @partition.part(c) }

  Partition {
    layers: @partition.layers,
    nodes: @partition.nodes[..@partition.node_count],
    node_count: @partition.node_count,
    part_count: @partition.part_count,
  }
}

// Makes a part for each overlap of a part of `a` with a part of `b`, in at most `room` nodes.
pub fn Overlay.lay(edit self, edit numbering: Numbering, a: Partition, b: Partition, room: Int) {
  proved require a.is_sound() and b.is_sound()
  claim @partition.node_count <= max(room, 0)
  claim if succeeds { @is_of(a, b) }

  edit made = @partition
  made.layers.clear()
  made.node_count = 0
  @descent.restart()
  while @descent.next_level(a, b) is some(level) {
    invariant are_linked(made.layers, made.nodes, made.node_count, @descent.width)
    invariant every layer in made.layers { @descent.is_past(a, b, layer.level) }
    invariant every c: Combination {
      @descent.has_at(position(made.layers, made.nodes, made.layers.size, c), a, b, c)
    }

    (start, end) = (made.node_count, made.node_count + @descent.width)
    if end > room { fail OverBudget {} }
    made.node_count = end
    make_room(edit made.nodes, end, 0)
    made.layers.push(Layer { level, start: u32(start), size: u32(@descent.width) })
    @descent.step(edit numbering, a, b, level, edit made.nodes[start..end])
  }

  made.part_count = @descent.width
}

// Starts to go down as `lay` does, but a layer at a time, and keeping no partition.
pub fn Overlay.start_down(edit self, a: Partition, b: Partition) {
  proved require a.is_sound() and b.is_sound()
  claim @is_below(a, b, -1) and @width() == 1
  claim every c: Combination { @place(a, b, c) == 0 }

  @descent.restart()
}

// Goes past the next layer, which may have `room` nodes, and returns its level. At the bottom it
// returns none, and has the same pairs as after `lay`.
pub fn Overlay.go_down(
  edit self,
  edit numbering: Numbering,
  a: Partition,
  b: Partition,
  room: Int,
  above: ProofOnly<Int>,
) -> Level? {
  proved require a.is_sound() and b.is_sound() and @is_below(a, b, above)
  claim if succeeds and result is some(level) {
    level > above
      and @is_below(a, b, level)
      and (old self).width() <= min(room, @partition.nodes.size)
      and every c: Combination {
        from = (old self).place(a, b, c)
        @place(a, b, c) == child(@partition.nodes[from], c.is_on(level))
      }
  }

  claim if succeeds and result is none { identical(self, old self) and @has_pairs_of(a, b) }

  level = try @descent.next_level(a, b)
  width = @descent.width
  if width > room { fail OverBudget {} }
  make_room(edit @partition.nodes, width, 0)
  @descent.step(edit numbering, a, b, level, edit @partition.nodes[..width])
  level
}

// How many pairs it has reached.
pub fn Overlay.width(self) -> Size { @descent.width }

// It has gone past the layers down to this level, and no others.
pub spec fn Overlay.is_below(self, a: Partition, b: Partition, level: Int) -> Bool {
  @descent.is_within(a, b)
    and @descent.is_past(a, b, level)
    and (every depth in 0..@descent.a_depth { a.layers[depth].level <= level })
    and (every depth in 0..@descent.b_depth { b.layers[depth].level <= level })
    and every c: Combination { @descent.has_at(@place(a, b, c), a, b, c) }
}

// Which of its pairs a combination has reached.
pub spec fn Overlay.place(self, a: Partition, b: Partition, c: Combination) -> Int {
  x = position(a.layers, a.nodes, @descent.a_depth, c)
  y = position(b.layers, b.nodes, @descent.b_depth, c)
  @descent.reached.find_where(both => both.is_of(x, y)) else -1
}

pub spec fn Overlay.pair_is(self, place: Int, a: Int, b: Int) -> Bool {
  @descent.reached.get(place) is some(both) and both.is_of(a, b)
}

// A combination is at a pair just when that has its two parts.
pub spec fn Overlay.has_pairs_of(self, a: Partition, b: Partition) -> Bool {
  @descent.width <= @descent.reached.size and every c: Combination {
    0 <= @place(a, b, c) < @descent.width and every i in 0..@descent.width {
      (@place(a, b, c) == i) == @pair_is(i, a.part(c), b.part(c))
    }
  }
}

pub proof fn ignores_later(overlay: Overlay, a: Partition, b: Partition, above: Int, level: Int) {
  require overlay.is_below(a, b, above), level > above
  claim every c: Combination {
    every d: Combination {
      if differ_only_at(c, d, level) { overlay.place(a, b, c) == overlay.place(a, b, d) }
    }
  }

  // Neither side has asked about it yet.
  position_ignores(a.layers, a.nodes, overlay.descent.a_depth, level)
  position_ignores(b.layers, b.nodes, overlay.descent.b_depth, level)  // And the same for b.
}

// Space for merging parts, which only grows.
pub type Merger {
  below: List<u32> = [],
  ids: List<u32> = [],
  layers: List<Layer> = [],
  nodes: List<Node> = [],
}

pub fn Merger.new() -> Merger { Merger {} }

// Merges the parts that have the same label. The labels have to be numbered as they first come.
pub fn Merger.merge(
  edit self,
  edit numbering: Numbering,
  from: Partition,
  labels: [u32],
  label_count: Size,
) -> Partition {
  require labels.size == from.part_count
  proved require from.is_sound() and are_labels(labels, label_count)
  claim result.is_sound() and result.part_count == label_count
  claim result.nodes.size == result.node_count
  claim every c: Combination { result.part(c) == labels[from.part(c)] }

  if label_count == 1 { return Partition {} }
  make_room(edit @below, labels.size, 0)
  @below[..labels.size].copy_from(labels)
  @layers.clear()

  // The width of the layer below, before and after merging.
  var was = labels.size, width = label_count, end = 0
  for depth, layer in reverse from.layers {
    invariant 0 <= end <= @nodes.size and are_stacked(@layers, @nodes, end, label_count)
    invariant every made in @layers {
      every d in 0..depth { from.layers[d].level < made.level }
    }

    invariant if width == was {
      width_under(@layers, @layers.size, label_count)
        == width_at(from.layers, depth, from.part_count)
    } else {
      width_under(@layers, @layers.size, label_count) == width
        and width < was <= @below.size
        and was == width_at(from.layers, depth, from.part_count)
        and are_below(@below[..was], width)
    }

    invariant every c: Combination {
      at = position(from.layers, from.nodes, depth, c)
      descend(@layers, @nodes, @layers.size, if width == was { at } else { @below[at] }, c)
        == labels[from.part(c)]
    }

    spec (layers_before, nodes_before) = (@layers, @nodes)
    make_room(edit @ids, layer.size, 0)
    make_room(edit @nodes, end + layer.size, 0)
    edit nodes = @nodes[end..end + layer.size]

    // Above a layer in which nothing merged, nothing changes.
    if width == was {
      nodes.copy_from(from.nodes_of(layer))
      @layers.push(Layer { ..layer, start: u32(end) })
      proof one_more_layer(layers_before, nodes_before, @layers, @nodes, end, label_count)
      end += layer.size
      continue
    }

    size = merge_layer(
      edit numbering,
      from.nodes_of(layer),
      @below,
      edit @ids[..layer.size],
      edit nodes,
      new_is_rare: 8 * width < was,
    )

    prove lead_below(nodes[..size], width)
    swap(edit @below, edit @ids)
    was = layer.size

    // A flag that no longer makes a difference needs no layer.
    if size == width and go_straight_down(nodes[..size]) {
      proof same_descents(layers_before, nodes_before, @layers, @nodes, layers_before.size)
      continue
    }

    @layers.push(Layer { level: layer.level, start: u32(end), size: u32(size) })
    proof one_more_layer(layers_before, nodes_before, @layers, @nodes, end, label_count)
    end += size
    width = size
    if size == 1 { break }
  }

  proof turned_over(@layers, @nodes, end, label_count, @layers.size)
  Partition {
    layers: @layers.reversed(),
    nodes: @nodes[..end],
    node_count: end,
    part_count: label_count,
  }
}

inline fn go_straight_down(nodes: [Node]) -> Bool {
  claim if result {
    every at, node in nodes { first(node) == at and second(node) == at }
  }

  for at, node in nodes {
    if first(node) != at or second(node) != at { return false }
  }

  true
}

fn merge_layer(
  edit numbering: Numbering,
  nodes: [Node],
  below: [u32],
  edit ids: [u32],
  edit merged: [Node],
  new_is_rare: Bool,
) -> Size {
  require ids.size == nodes.size, merged.size == nodes.size
  proved require lead_below(nodes, below.size)
  claim result <= ids.size and are_all_used(ids, result)
  claim if result == ids.size { are_in_place(ids) }
  claim every i, id in ids {
    id < result
      and first(merged[id]) == below[first(nodes[i])]
      and second(merged[id]) == below[second(nodes[i])]
  }

  numbering.assign(
    i => pair(below[first(nodes[i])], below[second(nodes[i])]),
    edit ids,
    edit merged,
    new_is_rare,
  )
}
