// Values that differ between combinations, and how to compute one from others.
//
// A value's alternatives are the leaves of one diagram. Rebuilding a large diagram for every rule
// would take most of the time, so a large value notes its latest changes in a small table, and
// several rules then share one rebuild.
import ./diagrams { Budget, OverBudget }
import ./numbering { Numbering, all_differ, are_labels }
import ./partitions { Level, Merger, Overlay, Pair, Partition }
import ./scratch { make_room }
import ./weights { Example, Scale, Weight }

// A partition that values can share. No two have the same serial number.
pub type Shape { pub readonly serial: Int, pub readonly partition: Partition }
  claim @partition.nodes.size == @partition.node_count and @partition.is_sound()

// A table of alternatives, with a row for each part of `rows`, and a column for each part of the
// value's own shape.
pub data Pending { rows: Frozen<Shape>, cells: List<u32> }

// If nothing is pending it's *settled*, and part i has number i. Otherwise a number may turn out to
// belong to no combination.
pub type Split {
  pub readonly shape: Frozen<Shape>,
  pub readonly pending: Frozen<Pending>?,
  pub readonly numbers: List<Int>,
}
  // No number comes twice.
  claim all_differ(@numbers)

// Changes a value that doesn't vary, without making a new one.
pub inline fn Split.set_only(edit self, number: Int) {
  require @numbers.size == 1

  @numbers[0] = number
}

pub inline fn Split.node_count(self) -> Size { @shape.partition.node_count }

// A longer table takes more time to fill than it saves.
const max_rows = 16
const free_cells = 256

// Several shapes laid over one another.
type Stack {
  shape: Frozen<Shape>,
  serials: List<Int> = [],
  parts: List<List<u32>> = [],  // For each of them, its part in each part of the whole.
}

pub type Workshop {
  pub readonly budget: Budget,
  pub readonly small_nodes: Size,  // A shape with any more nodes is large.
  // Each new shape is added, and a recount takes off those freed.
  pub readonly node_count: Size = 0,
  pub readonly peak_node_count: Size = 0,
  last_serial: Int = 0,
  undivided: Frozen<Shape>,
  pub readonly counted: ProofOnly<List<Shape>>,
  numbering: Numbering = Numbering.new(),
  overlay: Overlay = Overlay.new(),
  merger: Merger = Merger.new(),
  scale: Scale = Scale.new(),
  // The rest is scratch space. A cell is a pair of a column and a row.
  cells: List<Pair> = [],
  offsets: List<u32> = [],
  operands: [List<Int>; 3] = [[], [], []],
  keys: List<u64> = [],
  distinct: List<u64> = [],
  labels: List<u32> = [],
}
  // The shapes that are counted have no more nodes in all than the budget.
  claim nodes_in(@counted) <= @node_count <= @peak_node_count <= @budget
  claim every method { @budget == old @budget and @small_nodes == old @small_nodes }
  claim every method except [recount] { keeps(old @counted, @counted) }

  // A serial number stands for one shape.
  claim @counted.has(@undivided) and @undivided.serial == 0 and @undivided.partition.node_count == 0
  claim every shape in @counted { shape.serial <= @last_serial }
  claim every a in @counted {
    every b in @counted {
      if a.serial == b.serial { a == b }
    }
  }

pub spec fn nodes_in(shapes: [Shape]) -> Int { shapes.sum(shape => shape.partition.nodes.size) }

pub spec fn keeps(before: [Shape], after: [Shape]) -> Bool {
  every shape in before { after.has(shape) }
}

pub spec fn Split.is_among(self, shapes: [Shape]) -> Bool {
  shapes.has(@shape) and if @pending is some(pending) { shapes.has(pending.rows) } else { true }
}

pub spec fn all_among(splits: [Split], shapes: [Shape]) -> Bool {
  every split in splits { split.is_among(shapes) }
}

pub fn Workshop.new(budget: Budget, small_nodes: Size) -> Workshop {
  claim result.budget == budget

  undivided = Frozen.of(Shape { serial: 0, partition: Partition.undivided() })
  Workshop { budget, small_nodes, undivided, counted: proof_only([undivided]) }
}

pub fn Workshop.constant(self, number: Int) -> Split {
  claim result.is_among(@counted)

  Split { shape: @undivided, pending: none, numbers: [number] }
}

pub fn Workshop.flag(edit self, level: Level) -> Split {
  claim if succeeds { result.is_among(@counted) }

  Split { shape: @new_shape(Partition.by_flag(level)), pending: none, numbers: [0, 1] }
}

pub inline fn Workshop.is_large(self, split: Split) -> Bool { split.node_count() > @small_nodes }

// Changes each number, and merges the alternatives that become equal.
pub fn Workshop.map(edit self, split: Split, f: fn(Int) -> Int) -> Split {
  proved require split.is_among(@counted)
  claim if succeeds { result.is_among(@counted) }

  resize(edit @keys, split.numbers.size, 0)
  for i, number in split.numbers { @keys[i] = u64.wrap(f(number)) }
  numbers = @distinct_numbers()
  if numbers.size == split.numbers.size {
    return Split { shape: split.shape, pending: split.pending, numbers }
  }

  if numbers.size == 1 { return Split { shape: @undivided, pending: none, numbers } }
  pending = split.pending else return @of_table(split.shape, copy @undivided, numbers)
  cells = pending.cells.map(alternative => @labels[alternative])
  Split { shape: split.shape, pending: Frozen.of(Pending { rows: pending.rows, cells }), numbers }
}

// Gives each combination `f` of its numbers in two or three of the splits. With two, f's third
// number repeats the second. `f` may also be given numbers that never occur together.
pub fn Workshop.combine(
  edit self,
  splits: [Split],
  chosen: [u32],
  f: fn(Int, Int, Int) -> Int,
) -> Split {
  require 2 <= chosen.size <= 3
  proved require all_among(splits, @counted)
  claim if succeeds { result.is_among(@counted) }

  largest = chosen.max_by(id => splits[id].node_count()) else panic("there are operands")
  major = splits[largest].shape
  minor = @stack(splits, chosen, major.serial)
  (columns, rows) = (major.partition.part_count, minor.shape.partition.part_count)
  can_wait = rows <= max_rows
    and major.partition.node_count > max(@small_nodes, minor.shape.partition.node_count)
    and rows * columns <= free_cells + major.partition.node_count
  is_table = rows == 1 or can_wait
  if is_table {
    resize(edit @cells, rows * columns, Pair { a: 0, b: 0 })
    for row in 0..rows {
      for column, edit cell in @cells.chunk(row, columns) {
        cell = Pair { a: u32(column), b: u32(row) }
      }
    }
  } else {
    @lay(major.partition, minor.shape.partition)
    @cells.clear()
    @cells.extend(@overlay.pairs())
  }

  for k, id in chosen { @read_cells(splits[id], major.serial, minor, k) }
  resize(edit @keys, @cells.size, 0)
  apply(@operands[0], @operands[1], @operands[chosen.size - 1], edit @keys, f)
  numbers = @distinct_numbers()
  if numbers.size == 1 { return Split { shape: @undivided, pending: none, numbers } }
  if is_table { @of_table(major, minor.shape, numbers) } else { @of_overlay(numbers) }
}

inline fn apply(a: [Int], b: [Int], c: [Int], edit out: [u64], f: fn(Int, Int, Int) -> Int) {
  require a.size == out.size, b.size == out.size, c.size == out.size

  for i in 0..out.size { out[i] = u64.wrap(f(a[i], b[i], c[i])) }
}

// Returns the same value, with nothing pending.
pub fn Workshop.settled(edit self, split: Split) -> Split {
  proved require split.is_among(@counted)
  claim if succeeds { result.is_among(@counted) }

  pending = split.pending else return split
  if pending.rows.serial == @undivided.serial {
    resize(edit @keys, pending.cells.size, 0)
    for i, alternative in pending.cells { @keys[i] = u64.wrap(split.numbers[alternative]) }
    numbers = @distinct_numbers()
    return @merged(split.shape, numbers)
  }

  @lay(split.shape.partition, pending.rows.partition)
  columns = split.shape.partition.part_count
  resize(edit @keys, @overlay.pairs().size, 0)
  for i, cell in @overlay.pairs() {
    alternative = pending.cells[Int(cell.b) * columns + Int(cell.a)]
    @keys[i] = u64.wrap(split.numbers[alternative])
  }

  numbers = @distinct_numbers()
  @of_overlay(numbers)
}

// Visits each list of numbers that the splits have together, which all have to be settled. `flags`
// is as for Scale.weigh.
pub fn Workshop.weigh(
  edit self,
  splits: [Split],
  chosen: [u32],
  flags: [Example],
  visit: fn([Int], Weight),
) {
  proved require all_among(splits, @counted)

  largest = chosen.max_by(id => splits[id].node_count()) else panic("there's a split to weigh")
  major = splits[largest].shape
  minor = @stack(splits, chosen, major.serial)
  room = @budget - @node_count
  widest = @scale.weigh(
    edit @numbering,
    edit @overlay,
    major.partition,
    minor.shape.partition,
    flags,
    room,
  )
  @peak_node_count = max(@peak_node_count, @node_count + widest)

  places = chosen.map(id => minor.serials.find(splits[id].shape.serial))
  var numbers = List.filled(chosen.size, 0)
  for i, cell in @overlay.pairs() {
    for k, id in chosen {
      part = if places[k] is some(place) { minor.parts[place][cell.b] } else { cell.a }
      numbers[k] = splits[id].numbers[if splits[id].numbers.size == 1 { 0 } else { part }]
    }

    visit(numbers, @scale.weights()[i])
  }
}

// Lays all of the splits' shapes over one another, apart from one.
fn Workshop.stack(edit self, splits: [Split], chosen: [u32], left_out: Int) -> Stack {
  proved require all_among(splits, @counted)
  claim if succeeds { @counted.has(result.shape) }

  var stack = Stack { shape: @undivided }
  for id in chosen {
    if splits[id].shape.serial != left_out { @add_shape(edit stack, splits[id].shape) }
    if splits[id].pending is some(pending) and pending.rows.serial != left_out {
      @add_shape(edit stack, pending.rows)
    }
  }

  stack
}

fn Workshop.add_shape(edit self, edit stack: Stack, shape: Frozen<Shape>) {
  proved require @counted.has(stack.shape) and @counted.has(shape)
  claim @counted.has(stack.shape)

  if shape.serial == @undivided.serial or stack.serials.has(shape.serial) { return }
  if stack.serials.is_empty() {
    stack.shape = shape
    stack.parts.push(List.filled_by(shape.partition.part_count, part => u32(part)))
  } else {
    @lay(stack.shape.partition, shape.partition)
    for edit parts in stack.parts { parts = @overlay.pairs().map(cell => parts[cell.a]) }
    stack.parts.push(@overlay.pairs().map(cell => cell.b))

    // If the overlay divides no part of one side, then it's that side over again.
    part_count = @overlay.partition.part_count
    if part_count == shape.partition.part_count {
      stack.shape = shape
    } else if part_count != stack.shape.partition.part_count {
      stack.shape = @new_shape(@overlay.to_partition())
    }
  }

  stack.serials.push(shape.serial)
}

// Sets operand k to the split's number in each cell.
fn Workshop.read_cells(edit self, split: Split, major: Int, minor: Stack, k: Int) {
  edit out = @operands[k]
  resize(edit out, @cells.size, 0)
  if split.numbers.size == 1 { return out.fill(split.numbers[0]) }

  // A cell's place in the split is its row's offset, plus its column times the stride.
  resize(edit @offsets, minor.shape.partition.part_count, 0)
  @offsets.fill(0)
  var stride = add_offsets(edit @offsets, split.shape.serial, 1, major, minor)
  if split.pending is some(pending) {
    columns = u32(split.shape.partition.part_count)
    stride += add_offsets(edit @offsets, pending.rows.serial, columns, major, minor)
    gather(@cells, @offsets, stride, edit out, place => split.numbers[pending.cells[place]])
  } else {
    gather(@cells, @offsets, stride, edit out, place => split.numbers[place])
  }
}

// Adds `step` times a shape's part to each row's offset, or returns it as a stride if the shape's
// parts are the columns.
fn add_offsets(edit offsets: [u32], serial: Int, step: u32, major: Int, minor: Stack) -> u32 {
  if serial == major { return step }
  if minor.serials.find(serial) is some(place) {
    for row, part in minor.parts[place] { offsets[row] += step * part }
  }

  0
}

inline fn gather(cells: [Pair], offsets: [u32], stride: u32, edit out: [Int], at: fn(Int) -> Int) {
  require out.size == cells.size

  for i, cell in cells {
    out[i] = at(Int(offsets[cell.b]) + Int(cell.a) * Int(stride))
  }
}

// Merges the keys that are equal, and labels each with its place among those that it returns.
fn Workshop.distinct_numbers(edit self) -> List<Int> {
  claim all_differ(result) and are_labels(@labels, result.size)

  resize(edit @labels, @keys.size, 0)
  make_room(edit @distinct, @keys.size, 0)
  keys = @keys[..]
  count = @numbering.assign(
    i => keys[i],
    edit @labels,
    edit @distinct[..keys.size],
    new_is_rare: keys.size > 200,
  )
  @distinct[..count].map(key => Int.wrap(key))
}

// Makes a value whose table is the labels.
fn Workshop.of_table(
  edit self,
  shape: Frozen<Shape>,
  rows: Frozen<Shape>,
  take numbers: List<Int>,
) -> Split {
  proved require all_differ(numbers) and are_labels(@labels, numbers.size)
  proved require @counted.has(shape) and @counted.has(rows)
  claim if succeeds { result.is_among(@counted) }

  if rows.serial == @undivided.serial {
    if numbers.size == shape.partition.part_count { return Split { shape, pending: none, numbers } }
    if shape.partition.node_count <= @small_nodes { return @merged(shape, numbers) }
  }

  Split { shape, pending: Frozen.of(Pending { rows, cells: @labels }), numbers }
}

// Makes a value in which each part of the shape has its label's number.
fn Workshop.merged(edit self, shape: Frozen<Shape>, take numbers: List<Int>) -> Split {
  proved require all_differ(numbers) and are_labels(@labels, numbers.size)
  claim if succeeds { result.is_among(@counted) }

  @claim_room(shape.partition.node_count)
  partition = @merger.merge(edit @numbering, shape.partition, @labels, numbers.size)
  Split { shape: @new_shape(partition), pending: none, numbers }
}

// Does the same for the overlay's parts.
fn Workshop.of_overlay(edit self, take numbers: List<Int>) -> Split {
  proved require all_differ(numbers) and are_labels(@labels, numbers.size)
  proved require @overlay.partition.is_sound()
  claim if succeeds { result.is_among(@counted) }

  @claim_room(2 * @overlay.partition.node_count)
  partition = if numbers.size == @overlay.partition.part_count {
    @overlay.to_partition()
  } else {
    @merger.merge(edit @numbering, @overlay.partition, @labels, numbers.size)
  }

  Split { shape: @new_shape(partition), pending: none, numbers }
}

fn Workshop.lay(edit self, a: Partition, b: Partition) {
  proved require a.is_sound() and b.is_sound()
  claim if succeeds { @overlay.is_of(a, b) }

  // The overlay only has what the shapes have left of the budget, even if that isn't enough.
  claim @node_count + @overlay.partition.node_count <= @budget

  @overlay.lay(edit @numbering, a, b, @budget - @node_count)
  @claim_room(@overlay.partition.node_count)
}

fn Workshop.new_shape(edit self, take partition: Partition) -> Frozen<Shape> {
  proved require partition.nodes.size == partition.node_count and partition.is_sound()
  claim if succeeds { @counted.has(result) }

  if partition.node_count == 0 { return @undivided }
  @claim_room(partition.node_count)
  @node_count += partition.node_count
  @last_serial += 1
  shape = Frozen.of(Shape { serial: @last_serial, partition })
  @counted = proof_only(@counted + [shape])
  shape
}

// Stops counting the shapes that none of these splits has. No other split may be used again.
pub fn Workshop.recount(edit self, splits: [Split]) {
  proved require all_among(splits, @counted)
  claim all_among(splits, @counted)

  var nodes = 0, serials = Set<Int>()
  spec var kept: List<Shape> = [@undivided]
  for done, split in splits {
    invariant nodes_in(kept) <= nodes and keeps(kept, @counted) and kept.has(@undivided)
    invariant all_among(splits[..done], kept)
    invariant every serial in serials {
      any shape in kept { shape.serial == serial }
    }

    if split.pending is some(pending) {
      nodes += pending.rows.partition.node_count
      spec kept = kept + [pending.rows]
    }

    // Counting a small shape twice is quicker than looking it up.
    if @is_large(split) {
      if serials.has(split.shape.serial) { continue }
      serials.add(split.shape.serial)
    }

    nodes += split.node_count()
    spec kept = kept + [split.shape]
  }

  if nodes < @node_count { (@node_count, @counted) = (nodes, proof_only(kept)) }
}

fn Workshop.claim_room(edit self, nodes: Int) {
  if @node_count + nodes > @budget { fail OverBudget {} }
  @peak_node_count = max(@peak_node_count, @node_count + nodes)
}

inline fn resize<T: Copy>(edit list: List<T>, size: Size, filler: T) {
  from filler

  list.truncate(size)
  list.grow_to(size, filler)
}
