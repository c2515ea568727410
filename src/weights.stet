// Counts the combinations in each overlap of two partitions and picks an example, in one sweep that
// never holds more than two layers.
import ./numbering { Numbering, first, second }
import ./partitions { Node, Overlay, Partition }
import ./scratch { make_room }

// With any more, an Example would need over 64 bits.
pub const max_flags = 58

pub type FlagCount = Int where 0 <= it <= max_flags

// A combination, with a bit for each flag that's on, and above those how many they are. So the
// least of several has the fewest flags on.
pub type Example = u64

pub fn example_of_flag(bit: Size) -> Example {
  require bit < max_flags

  (u64(1) << max_flags) | (u64(1) << bit)
}

pub fn flag_bits(example: Example) -> u64 { example & ((u64(1) << max_flags) - 1) }

// What's reported of a set of combinations.
pub data Weight { count: u64, simplest: Example }

pub const weightless = Weight { count: 0, simplest: u64.max_value() }

// The two sets mustn't overlap.
pub inline fn Weight.plus(self, other: Weight) -> Weight {
  Weight { count: @count + other.count, simplest: min(@simplest, other.simplest) }
}

// Its lists only grow, so that they're allocated just once.
pub type Scale {
  reached: List<Weight> = [weightless],
  spare: List<Weight> = [weightless],
  width: Size = 1,
}

pub fn Scale.new() -> Scale { Scale {} }

// The weight of each of the overlay's pairs.
pub fn Scale.weights(self) -> [Weight] { @reached[..@width] }

// `flags` has, by level, the example with just that flag on. A layer may have `room` nodes. Returns
// the size of the widest.
pub fn Scale.weigh(
  edit self,
  edit numbering: Numbering,
  edit overlay: Overlay,
  a: Partition,
  b: Partition,
  flags: [Example],
  room: Int,
) -> Size {
  require flags.size <= max_flags
  proved require a.is_sound() and b.is_sound()
  claim if succeeds { result <= max(room, 0) }

  (@reached[0], @width) = (Weight { count: u64(1) << flags.size, simplest: 0 }, 1)
  var widest: Size = 0
  overlay.visit_layers(edit numbering, a, b, room, (level, nodes, width_below) => {
    make_room(edit @spare, width_below, weightless)
    hand_down(@reached[..nodes.size], nodes, flags[level], edit @spare[..width_below])
    swap(edit @reached, edit @spare)
    (@width, widest) = (width_below, max(widest, nodes.size))
  })

  widest
}

inline fn hand_down(above: [Weight], nodes: [Node], flag: Example, edit below: [Weight]) {
  require nodes.size == above.size

  below.fill(weightless)
  for i, weight in above {
    // Nothing above asked about this flag, so it's on in just half of the combinations.
    count = weight.count / 2
    (off, on) = (first(nodes[i]), second(nodes[i]))
    below[off] = below[off].plus(Weight { count, simplest: weight.simplest })
    below[on] = below[on].plus(Weight { count, simplest: weight.simplest + flag })
  }
}
