import random { Rng }
import ./truth_tables { diagram_of, new_store, table_of, table_where }

type SmallFlag = Int where 0 <= it < 6

// A number picks one of the sets that have been made so far.
type Step =
  | flag(SmallFlag)
  | any_set(u64)
  | complement(u8)
  | intersection(u8, u8)
  | union(u8, u8)
  | difference(u8, u8)
  | forget(u8)

test "diagrams agree with truth tables, and equal sets have equal diagrams" (steps: List<Step>) {
  var store = new_store(), made: List<(Diagram, u64)> = [(nothing, 0), (everything, ~u64(0))]
  for step in steps {
    (set, bits) = match step {
      :forget(i) => {
        _ = made.remove(Int(i) % made.size)
        store.collect(made.map(each => each.0))
        expect made.all(each => table_of(store, each.0) == each.1)
        (everything, ~u64(0))
      }
      :flag(flag) => (store.with_flag(flag), table_where(flags => flags[flag]))
      :any_set(members) => (diagram_of(edit store, members), members)
      :complement(i) => (pick(made, i).0.complement(), ~pick(made, i).1)
      :intersection(i, j) =>
        (store.intersection(pick(made, i).0, pick(made, j).0), pick(made, i).1 & pick(made, j).1)
      :union(i, j) =>
        (store.union(pick(made, i).0, pick(made, j).0), pick(made, i).1 | pick(made, j).1)
      :difference(i, j) =>
        (store.difference(pick(made, i).0, pick(made, j).0), pick(made, i).1 & ~pick(made, j).1)
    }

    expect table_of(store, set) == bits
    expect made.all(((other, other_bits)) => (other == set) == (other_bits == bits))
    made.push((set, bits))
  }
}

fn pick(made: [(Diagram, u64)], n: u8) -> (Diagram, u64) { made[Int(n) % made.size] }

test "a set keeps its diagram while the tables grow" {
  var store = new_store()
  tables = List.filled_by(100, i => hash(u32(i), nothing, everything))
  sets = tables.map(bits => diagram_of(edit store, bits))
  expect store.buckets.size >= 8 * initial_buckets
  expect tables.map(bits => diagram_of(edit store, bits)) == sets
  expect sets.map(set => table_of(store, set)) == tables
}

test "the budget allows exactly that many nodes" {
  var store = new_store(budget: 3)
  (a, b) = (store.with_flag(0), store.with_flag(1))
  both = store.intersection(a, b)
  expect store.union(a, b) fails OverBudget {}
  expect store.union(a.complement(), b.complement()) == both.complement()
  expect store.node_count == 3
}

test "nodes that are freed can be used again" {
  var store = new_store(budget: 3)
  (a, b) = (store.with_flag(0), store.with_flag(1))
  _ = store.intersection(a, b)
  store.collect([a, b])
  expect store.node_count == 2
  either = store.union(a, b)
  expect table_of(store, either) == table_where(flags => flags[0] or flags[1])
  expect store.peak_node_count() == 3
}

// Each layer asks about the next flag, and has `width` nodes that lead anywhere in the one below.
fn Store.random_layers(edit self, edit rng: Rng, ends: [Diagram], width: Size) -> Diagram {
  var below = copy ends
  for level in 3..=@flag_count() {
    below = List.filled_by(width, _ => {
      @decision(u32(level), below[rng.below(below.size)], below[rng.below(below.size)])
    })
  }

  below[0]
}

// It has to look at each pair of nodes that occur together, but not at each way to reach them.
test "an operation's work is bounded by its diagrams, however small its answer is" (seed: u64) {
  var rng = random.new(seed)
  flags = rng.between(10, 32)
  var store = Store.new(List.filled_by(flags, flag => Size(flag)), 1_000_000)
  (gate, other) = (store.with_flag(0), store.with_flag(1))

  // The two sets lie on the same side of the gate or on opposite ones, or their complements do.
  var sets = List<Diagram>(), most_pairs = flags
  for _ in 0..2 {
    side = if rng.chance(0.5) { gate } else { gate.complement() }
    width = rng.between(20, 64)
    set = store.random_layers(edit rng, [nothing, side, store.intersection(side, other)], width)
    sets.push(if rng.chance(0.5) { set } else { set.complement() })
    most_pairs *= width
  }

  _ = store.intersection(sets[0], sets[1])
  expect store.misses <= 20 * most_pairs
  _ = store.union(sets[0], sets[1])
  expect store.misses <= 20 * most_pairs
  store.collect(sets)
  _ = store.difference(sets[0], sets[1])
  expect store.misses <= 20 * most_pairs
}
