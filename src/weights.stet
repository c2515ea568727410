// Counts the combinations in each overlap of two partitions and picks an example, in one sweep that
// never holds more than two layers.
part proofs/weights

import ./combination { Combination }
import ./counting {
  count_where, counts_add, counts_constant, counts_halves, counts_same, differ_only_at,
}
import ./numbering { Numbering, first, second }
import ./partitions { Node, Overlay, Partition, child, ignores_later }
import ./scratch { make_room }

// With any more, an Example would need over 64 bits.
pub const max_flags = 58

// A combination, with a bit for each flag that's on, and above those how many they are. So the
// least of several has the fewest flags on.
pub type Example = u64

pub fn example_of_flag(bit: Size) -> Example {
  require bit < max_flags

  (u64(1) << max_flags) | (u64(1) << bit)
}

pub fn flag_bits(example: Example) -> u64 { example & ((u64(1) << max_flags) - 1) }

// What's reported of a set of combinations.
pub data Weight { count: u64, simplest: Example }

pub const weightless = Weight { count: 0, simplest: u64.max_value() }

// The sum of the examples of the flags that are on, of those above this level.
pub spec fn example_of(c: Combination, flags: [Example], level: Int) -> Int {
  decreases level
  claim result >= 0

  if level <= 0 { return 0 }
  example_of(c, flags, level - 1) + if c.is_on(level - 1) { flags.get(level - 1) else 0 } else { 0 }
}

// It has the number of combinations that pass the test, and the least of their examples.
pub spec fn Weight.is_of(self, flags: [Example], passes: fn(Combination) -> Bool) -> Bool {
  @count == count_where(flags.size, passes)
    and (every c: Combination {
      if passes(c) { @simplest <= example_of(c, flags, flags.size) }
    })
    and (self == weightless or any c: Combination {
      c.flags.size == flags.size and passes(c) and @simplest == example_of(c, flags, flags.size)
    })
}

// The two sets mustn't overlap.
pub inline fn Weight.plus(self, other: Weight) -> Weight {
  Weight { count: @count + other.count, simplest: min(@simplest, other.simplest) }
}

// Its lists only grow, so that they're allocated just once.
pub type Scale {
  reached: List<Weight> = [weightless],
  spare: List<Weight> = [weightless],
  width: Size = 1,
}

pub fn Scale.new() -> Scale { Scale {} }

// The weight of each of the overlay's pairs.
pub fn Scale.weights(self) -> [Weight] { @reached[..@width] }

// `flags` has, by level, the example with just that flag on. A layer may have `room` nodes. Returns
// the size of the widest.
pub fn Scale.weigh(
  edit self,
  edit numbering: Numbering,
  edit overlay: Overlay,
  a: Partition,
  b: Partition,
  flags: [Example],
  room: Int,
) -> Size {
  require flags.size <= max_flags
  proved require a.is_sound() and b.is_sound()
  claim if succeeds { result <= max(room, 0) }
  claim if succeeds {
    overlay.has_pairs_of(a, b)
      and @width == overlay.width() <= @reached.size
      and every i in 0..@width {
        @reached[i].is_of(flags, c => overlay.pair_is(i, a.part(c), b.part(c)))
      }
  }

  (@reached[0], @width) = (Weight { count: u64(1) << flags.size, simplest: 0 }, 1)
  var widest: Size = 0
  spec var above = -1
  overlay.start_down(a, b)
  proof weighs_top(@reached[0], 0, overlay, a, b, flags)
  loop {
    invariant @width == overlay.width() <= @reached.size

    // Each weight is that of the combinations that have reached its pair.
    invariant every i in 0..@width { is_weighed(@reached[i], i, overlay, a, b, flags, above) }

    spec before = overlay
    level = overlay.go_down(edit numbering, a, b, room, proof_only(above)) else break
    (nodes, width_below) = (overlay.partition.nodes[..@width], overlay.width())
    make_room(edit @spare, width_below, weightless)
    hand_down(@reached[..nodes.size], nodes, flags[level], edit @spare[..width_below])
    prove every j in 0..width_below { is_weighed(@spare[j], j, overlay, a, b, flags, level) } by {
      weighs_below(
        @reached[..nodes.size],
        @spare[j],
        j,
        nodes,
        before,
        overlay,
        a,
        b,
        flags,
        above,
        level,
      )
    }

    swap(edit @reached, edit @spare)
    (@width, widest) = (width_below, max(widest, nodes.size))
    spec above = level
  }

  prove every i in 0..@width {
    @reached[i].is_of(flags, c => overlay.pair_is(i, a.part(c), b.part(c)))
  } by {
    weighs_bottom(
      @reached[i],
      i,
      overlay,
      a,
      b,
      flags,
      above,
      c => overlay.pair_is(i, a.part(c), b.part(c)),
    )
  }

  widest
}

inline fn hand_down(above: [Weight], nodes: [Node], flag: Example, edit below: [Weight]) {
  require nodes.size == above.size
  claim every j, weight in below { is_handed(weight, j, above, nodes, flag, above.size) }

  below.fill(weightless)
  for i, weight in above {
    // Nothing above asked about this flag, so it's on in just half of the combinations.
    count = weight.count / 2
    (off, on) = (first(nodes[i]), second(nodes[i]))
    below[off] = below[off].plus(Weight { count, simplest: weight.simplest })
    below[on] = below[on].plus(Weight { count, simplest: weight.simplest + flag })
  }
}
