// Why an overlay or a merger has each combination in the right part.
part of partitions

spec fn width_at(layers: [Layer], depth: Int, part_count: Int) -> Int {
  if 0 <= depth < layers.size { layers[depth].size } else { part_count }
}

spec fn lead_below(nodes: [Node], width: Int) -> Bool {
  every node in nodes { first(node) < width and second(node) < width }
}

spec fn are_linked(layers: [Layer], nodes: [Node], node_count: Int, part_count: Int) -> Bool {
  width_at(layers, 0, part_count) == 1
    and part_count >= 1
    and node_count <= nodes.size
    and (every layer in layers { layer.size >= 1 and layer.start + layer.size <= node_count })
    and (every j in 0..layers.size {
      every i in 0..j { layers[i].level < layers[j].level }
    })
    and every depth, layer in layers {
      every at in Int(layer.start)..layer.start + layer.size {
        first(nodes[at]) < width_at(layers, depth + 1, part_count)
          and second(nodes[at]) < width_at(layers, depth + 1, part_count)
      }
    }
}

proof fn stays_inside(partition: Partition, depth: Int, c: Combination) {
  about partition.is_sound(), position(partition.layers, partition.nodes, depth, c)
  claim if partition.is_sound() and 0 <= depth <= partition.layers.size {
    position(partition.layers, partition.nodes, depth, c)
      < width_at(partition.layers, depth, partition.part_count)
  }
}

proof fn position_ignores(layers: [Layer], nodes: [Node], depth: Int, level: Int) {
  require 0 <= depth <= layers.size, every d in 0..depth { layers[d].level != level }
  claim every c: Combination {
    every d: Combination {
      if differ_only_at(c, d, level) {
        position(layers, nodes, depth, c) == position(layers, nodes, depth, d)
      }
    }
  }

  if depth > 0 { position_ignores(layers, nodes, depth - 1, level) }
}

spec fn asks(partition: Partition, depth: Int, level: Level) -> Bool {
  partition.layers.get(depth) is some(layer) and layer.level == level
}

spec fn Descent.is_within(self, a: Partition, b: Partition) -> Bool {
  @a_depth <= a.layers.size
    and @b_depth <= b.layers.size
    and 1 <= @width <= @reached.size
    and all_differ(@reached[..@width])
    and (every i in 0..@width { @reached[i].b < width_at(b.layers, @b_depth, b.part_count) })
    and if @b_depth == 0 {
      @width == width_at(a.layers, @a_depth, a.part_count)
        and every i in 0..@width { @reached[i].is_of(i, 0) }
    } else {
      true
    }
}

// All the layers that are left ask about later flags.
spec fn Descent.is_past(self, a: Partition, b: Partition, level: Int) -> Bool {
  (@a_depth >= a.layers.size or a.layers[@a_depth].level > level)
    and (@b_depth >= b.layers.size or b.layers[@b_depth].level > level)
}

spec fn Descent.is_next(self, a: Partition, b: Partition, level: Level) -> Bool {
  @is_past(a, b, level - 1) and (asks(a, @a_depth, level) or asks(b, @b_depth, level))
}

// The combination has reached the pair at this place.
spec fn Descent.has_at(self, place: Int, a: Partition, b: Partition, c: Combination) -> Bool {
  0 <= place < min(@width, @reached.size)
    and @reached[place].is_of(
      position(a.layers, a.nodes, @a_depth, c),
      position(b.layers, b.nodes, @b_depth, c),
    )
}

spec fn moved(from: Pair, xs: [Node], ys: [Node], is_on: Bool) -> Pair {
  Pair {
    a: if xs.is_empty() { from.a } else { child(xs.get(from.a) else 0, is_on) },
    b: if ys.is_empty() { from.b } else { child(ys.get(from.b) else 0, is_on) },
  }
}

// Each node's edges lead to the pairs that its own pair's do.
spec fn are_followed(from: [Pair], xs: [Node], ys: [Node], nodes: [Node], to: [Pair]) -> Bool {
  nodes.size == from.size and every i, node in nodes {
    first(node) < to.size
      and second(node) < to.size
      and to[first(node)] == moved(from[i], xs, ys, false)
      and to[second(node)] == moved(from[i], xs, ys, true)
  }
}

spec fn key_of(both: Pair, stride: u32) -> Int { both.a * stride + both.b }

proof fn keys_differ(x: Pair, y: Pair, stride: u32) {
  about key_of(x, stride), key_of(y, stride)
  claim if x.b < stride and y.b < stride and key_of(x, stride) == key_of(y, stride) { x == y }
}

// The table has an entry for each of these pairs, and for no others.
spec fn is_numbered(table: [u32], base: u32, stride: u32, pairs: [Pair]) -> Bool {
  (every id, both in pairs {
    both.b < stride
      and key_of(both, stride) < table.size
      and table[key_of(both, stride)] == base + id
  })
    and every key, entry in table {
      entry < base or (entry - base < pairs.size and key_of(pairs[entry - base], stride) == key)
    }
}

// A merger builds its layers from the bottom up, so these three take them with the lowest first.
spec fn width_under(layers: [Layer], height: Int, part_count: Int) -> Int {
  if 0 < height <= layers.size { layers[height - 1].size } else { part_count }
}

spec fn are_stacked(layers: [Layer], nodes: [Node], node_count: Int, part_count: Int) -> Bool {
  node_count <= nodes.size
    and (every layer in layers { layer.size >= 1 and layer.start + layer.size <= node_count })
    and (every j in 0..layers.size {
      every i in 0..j { layers[i].level > layers[j].level }
    })
    and every height, layer in layers {
      every at in Int(layer.start)..layer.start + layer.size {
        first(nodes[at]) < width_under(layers, height, part_count)
          and second(nodes[at]) < width_under(layers, height, part_count)
      }
    }
}

// The part that a combination comes to, from a position that has this many layers still to pass.
spec fn descend(layers: [Layer], nodes: [Node], height: Int, at: Int, c: Combination) -> Int {
  decreases height

  if height <= 0 or height > layers.size { return at }
  layer = layers[height - 1]
  if at < 0 or at >= layer.size { return 0 }
  descend(
    layers,
    nodes,
    height - 1,
    child(nodes.get(layer.start + at) else 0, c.is_on(layer.level)),
    c,
  )
}

proof fn same_descents(
  layers: [Layer],
  nodes: [Node],
  others: [Layer],
  theirs: [Node],
  height: Int,
) {
  require 0 <= height <= min(layers.size, others.size)
  require every h in 0..height { layers[h] == others[h] }
  require every h in 0..height {
    every at in Int(layers[h].start)..layers[h].start + layers[h].size {
      at < nodes.size and at < theirs.size and nodes[at] == theirs[at]
    }
  }

  claim every c: Combination {
    every at in 0..1 << 32 {
      descend(layers, nodes, height, at, c) == descend(others, theirs, height, at, c)
    }
  }

  if height > 0 { same_descents(layers, nodes, others, theirs, height - 1) }
}

proof fn one_more_layer(
  layers: [Layer],
  nodes: [Node],
  taller: [Layer],
  theirs: [Node],
  end: Int,
  part_count: Int,
) {
  require are_stacked(layers, nodes, end, part_count), taller.size == layers.size + 1
  require every h in 0..layers.size {
    taller[h] == layers[h] and layers[h].level > taller[layers.size].level
  }

  require taller[layers.size].start == end, taller[layers.size].size >= 1
  require end + taller[layers.size].size <= theirs.size
  require every at in 0..end { theirs[at] == nodes[at] }
  require lead_below(
    theirs[end..end + taller[layers.size].size],
    width_under(layers, layers.size, part_count),
  )
  claim are_stacked(taller, theirs, end + taller[layers.size].size, part_count)
  claim every c: Combination {
    every at in 0..Int(taller[layers.size].size) {
      below = child(theirs[end + at], c.is_on(taller[layers.size].level))
      descend(taller, theirs, taller.size, at, c) == descend(layers, nodes, layers.size, below, c)
    }
  }
}

proof fn turned_over(layers: [Layer], nodes: [Node], end: Int, part_count: Int, depth: Int) {
  require 0 <= end, are_stacked(layers, nodes, end, part_count), 0 <= depth <= layers.size
  require width_under(layers, layers.size, part_count) == 1, part_count >= 1
  claim are_linked(layers.reversed(), nodes[..end], end, part_count)
  claim every c: Combination {
    at = position(layers.reversed(), nodes[..end], depth, c)
    at < width_under(layers, layers.size - depth, part_count)
      and descend(layers, nodes, layers.size - depth, at, c)
        == descend(layers, nodes, layers.size, 0, c)
  }

  if depth > 0 { turned_over(layers, nodes, end, part_count, depth - 1) }
}
