// Values that differ between combinations, and how to compute one from others.
//
// A value's alternatives are the leaves of one diagram. Rebuilding a large diagram for every rule
// would take most of the time, so a large value notes its latest changes in a small table, and
// several rules then share one rebuild.
part proofs/splits

import ./combination { Combination }
import ./diagrams { Budget, OverBudget }
import ./numbering { Numbering, all_differ, are_below, are_labels }
import ./partitions { Level, Merger, Overlay, Pair, Partition }
import ./scratch { make_room }
import ./weights { Example, Scale, Weight }

// A partition that values can share. No two have the same serial number.
pub type Shape { pub readonly serial: Int, pub readonly partition: Partition }
  claim @partition.nodes.size == @partition.node_count and @partition.is_sound()

// A table of alternatives, with a row for each part of `rows`, and a column for each part of the
// value's own shape.
pub data Pending { rows: Frozen<Shape>, cells: List<u32> }

// If nothing is pending it's *settled*, and part i has number i. Otherwise a number may turn out to
// belong to no combination.
pub type Split {
  pub readonly shape: Frozen<Shape>,
  pub readonly pending: Frozen<Pending>?,
  pub readonly numbers: List<Int>,
}
  // No number comes twice.
  claim all_differ(@numbers)

  // There's one for every part, or every cell.
  claim if @pending is some(pending) {
    pending.cells.size == pending.rows.partition.part_count * @shape.partition.part_count
      and are_below(pending.cells, @numbers.size)
  } else {
    @numbers.size == @shape.partition.part_count
  }

// Its number in a combination. This is what a split means.
pub spec fn Split.at(self, c: Combination) -> Int {
  claim -(1 << 63) <= result < 1 << 63

  pending = @pending else return @numbers.get(@shape.partition.part(c)) else 0
  @numbers.get(pending.cells.get(cell_of(@shape, pending.rows, c)) else 0) else 0
}

// Changes a value that doesn't vary, without making a new one.
pub inline fn Split.set_only(edit self, number: Int) {
  require @numbers.size == 1
  claim @shape == old @shape and @pending == old @pending and @numbers == [number]
  claim every c: Combination { @at(c) == number }

  @numbers[0] = number
}

pub inline fn Split.node_count(self) -> Size { @shape.partition.node_count }

// A longer table takes more time to fill than it saves.
const max_rows = 16
const free_cells = 256

// Several shapes laid over one another.
type Stack {
  shape: Frozen<Shape>,
  serials: List<Int> = [],
  parts: List<List<u32>> = [],  // For each of them, its part in each part of the whole.
  shapes: ProofOnly<List<Shape>> = proof_only([]),
}

pub type Workshop {
  pub readonly budget: Budget,
  pub readonly small_nodes: Size,  // A shape with any more nodes is large.
  // Each new shape is added, and a recount takes off those freed.
  pub readonly node_count: Size = 0,
  pub readonly peak_node_count: Size = 0,
  last_serial: Int = 0,
  undivided: Frozen<Shape>,
  pub readonly counted: ProofOnly<List<Shape>>,
  numbering: Numbering = Numbering.new(),
  overlay: Overlay = Overlay.new(),
  merger: Merger = Merger.new(),
  scale: Scale = Scale.new(),
  // The rest is scratch space. A cell is a pair of a column and a row.
  cells: List<Pair> = [],
  offsets: List<u32> = [],
  operands: [List<Int>; 3] = [[], [], []],
  keys: List<u64> = [],
  distinct: List<u64> = [],
  labels: List<u32> = [],
}
  // The shapes that are counted have no more nodes in all than the budget.
  claim nodes_in(@counted) <= @node_count <= @peak_node_count <= @budget
  claim every method { @budget == old @budget and @small_nodes == old @small_nodes }
  claim every method except [recount] { keeps(old @counted, @counted) }

  // A serial number stands for one shape.
  claim @counted.has(@undivided) and @undivided.serial == 0 and @undivided.partition.node_count == 0
  claim every shape in @counted { shape.serial <= @last_serial }
  claim every a in @counted {
    every b in @counted {
      if a.serial == b.serial { a == b }
    }
  }

pub spec fn nodes_in(shapes: [Shape]) -> Int { shapes.sum(shape => shape.partition.nodes.size) }

pub spec fn keeps(before: [Shape], after: [Shape]) -> Bool {
  every shape in before { after.has(shape) }
}

pub spec fn Split.is_among(self, shapes: [Shape]) -> Bool {
  shapes.has(@shape) and if @pending is some(pending) { shapes.has(pending.rows) } else { true }
}

pub spec fn all_among(splits: [Split], shapes: [Shape]) -> Bool {
  every split in splits { split.is_among(shapes) }
}

pub fn Workshop.new(budget: Budget, small_nodes: Size) -> Workshop {
  claim result.budget == budget

  undivided = Frozen.of(Shape { serial: 0, partition: Partition.undivided() })
  Workshop { budget, small_nodes, undivided, counted: proof_only([undivided]) }
}

pub fn Workshop.constant(self, number: Int) -> Split {
  claim result.is_among(@counted) and result.pending is none and result.numbers == [number]
  claim every c: Combination { result.at(c) == number }

  Split { shape: @undivided, pending: none, numbers: [number] }
}

pub fn Workshop.flag(edit self, level: Level) -> Split {
  claim if succeeds {
    result.is_among(@counted)
      and result.pending is none
      and every c: Combination { result.at(c) == Int(c.is_on(level)) }
  }

  Split { shape: @new_shape(Partition.by_flag(level)), pending: none, numbers: [0, 1] }
}

pub inline fn Workshop.is_large(self, split: Split) -> Bool { split.node_count() > @small_nodes }

// Changes each number, and merges the alternatives that become equal. Returns none if `f` does.
pub fn Workshop.map(edit self, split: Split, f: fn(Int) -> Int?) -> Split? {
  proved require split.is_among(@counted)
  claim if succeeds and result is some(made) {
    made.is_among(@counted) and every c: Combination { f(split.at(c)) == made.at(c) }
  }

  claim if succeeds and result is none {
    any x: Int { f(x) is none }
  }

  resize(edit @keys, split.numbers.size, 0)
  for i, number in split.numbers { @keys[i] = u64.wrap(try f(number)) }

  @renumbered(split)
}

// Gives each of the split's alternatives its key as a number.
fn Workshop.renumbered(edit self, split: Split) -> Split {
  proved require split.is_among(@counted) and @keys.size == split.numbers.size
  claim if succeeds {
    result.is_among(@counted) and every c: Combination {
      result.at(c) == Int.wrap((old @keys)[alternative_of(split, c)])
    }
  }

  numbers = @distinct_numbers()
  if numbers.size == split.numbers.size {
    return Split { shape: split.shape, pending: split.pending, numbers }
  }

  if numbers.size == 1 { return Split { shape: @undivided, pending: none, numbers } }
  pending = split.pending else return @of_table(split.shape, copy @undivided, numbers)
  cells = pending.cells.map(alternative => @labels[alternative])
  Split { shape: split.shape, pending: Frozen.of(Pending { rows: pending.rows, cells }), numbers }
}

// Gives each combination `f` of its numbers in two or three of the splits. With two, f's third
// number repeats the second. `f` may also be given numbers that never occur together. Returns none
// if `f` does.
pub fn Workshop.combine(
  edit self,
  splits: [Split],
  chosen: [u32],
  f: fn(Int, Int, Int) -> Int?,
) -> Split? {
  require 2 <= chosen.size <= 3
  proved require all_among(splits, @counted)
  claim if succeeds and result is some(made) {
    (x, y, z) = (splits[chosen[0]], splits[chosen[1]], splits[chosen[chosen.size - 1]])
    made.is_among(@counted) and every c: Combination { f(x.at(c), y.at(c), z.at(c)) == made.at(c) }
  }

  claim if succeeds and result is none {
    any x: Int {
      any y: Int {
        any z: Int { f(x, y, z) is none }
      }
    }
  }

  largest = chosen.max_by(id => splits[id].node_count()) else panic("there are operands")
  major = splits[largest].shape
  minor = @stack(splits, chosen, major.serial)
  is_table = @find_cells(major, minor.shape)
  for k, id in chosen {
    invariant are_cells(@cells, is_table, @overlay, major, minor.shape)
    invariant every j in 0..k {
      is_read(@operands[j], splits[chosen[j]], @cells, major, minor.shape)
    }

    @read_cells(splits[id], major, minor, k)
  }

  resize(edit @keys, @cells.size, 0)
  if not apply(@operands[0], @operands[1], @operands[chosen.size - 1], edit @keys, f) {
    return none
  }

  prove every c: Combination {
    (x, y, z) = (splits[chosen[0]], splits[chosen[1]], splits[chosen[chosen.size - 1]])
    at = place_of(is_table, @overlay, major, minor.shape, c)
    0 <= at < @keys.size and f(x.at(c), y.at(c), z.at(c)) == Int.wrap(@keys[at])
  }

  numbers = @distinct_numbers()
  if numbers.size == 1 { return Split { shape: @undivided, pending: none, numbers } }
  if is_table { @of_table(major, minor.shape, numbers) } else { @of_overlay(numbers) }
}

// Lists the pairs of parts that a combination may be in. Returns true if they're the cells of a
// whole table, and false if they're the overlay's.
inline fn Workshop.find_cells(edit self, major: Shape, minor: Shape) -> Bool {
  claim if succeeds { are_cells(@cells, result, @overlay, major, minor) }

  (columns, rows) = (major.partition.part_count, minor.partition.part_count)
  can_wait = rows <= max_rows
    and major.partition.node_count > max(@small_nodes, minor.partition.node_count)
    and rows * columns <= free_cells + major.partition.node_count
  if rows == 1 or can_wait {
    resize(edit @cells, rows * columns, Pair { a: 0, b: 0 })
    fill_table(edit @cells, rows, columns)
    return true
  }

  @lay(major.partition, minor.partition)
  @cells.clear()
  @cells.extend(@overlay.pairs())
  false
}

inline fn fill_table(edit cells: [Pair], rows: Size, columns: Size) {
  proved require cells.size == rows * columns
  claim every row in 0..rows {
    every column in 0..columns { holds_at(cells, row, column, columns) }
  }

  for row in 0..rows {
    for column, edit cell in cells.chunk(row, columns) {
      cell = Pair { a: u32(column), b: u32(row) }
    }
  }
}

// Returns false if `f` gave none for any.
inline fn apply(
  a: [Int],
  b: [Int],
  c: [Int],
  edit out: [u64],
  f: fn(Int, Int, Int) -> Int?,
) -> Bool {
  require a.size == out.size, b.size == out.size, c.size == out.size

  var is_whole = true
  for i in 0..out.size {
    invariant if is_whole {
      every j in 0..i { f(a[j], b[j], c[j]) == Int.wrap(out[j]) }
    }

    answer = f(a[i], b[i], c[i])
    if answer is none { is_whole = false }
    out[i] = u64.wrap(answer else 0)
  }

  is_whole
}

// Returns the same value, with nothing pending.
pub fn Workshop.settled(edit self, split: Split) -> Split {
  proved require split.is_among(@counted)
  claim if succeeds {
    result.is_among(@counted)
      and result.pending is none
      and every c: Combination { result.at(c) == split.at(c) }
  }

  pending = split.pending else return split
  if pending.rows.serial == @undivided.serial {
    resize(edit @keys, pending.cells.size, 0)
    for i, alternative in pending.cells {
      invariant every j in 0..i { Int.wrap(@keys[j]) == split.numbers[pending.cells[j]] }

      @keys[i] = u64.wrap(split.numbers[alternative])
    }

    numbers = @distinct_numbers()
    return @merged(split.shape, numbers)
  }

  @lay(split.shape.partition, pending.rows.partition)
  columns = split.shape.partition.part_count
  resize(edit @keys, @overlay.pairs().size, 0)
  for i, cell in @overlay.pairs() {
    alternative = pending.cells[Int(cell.b) * columns + Int(cell.a)]
    @keys[i] = u64.wrap(split.numbers[alternative])
  }

  numbers = @distinct_numbers()
  @of_overlay(numbers)
}

// Visits each list of numbers that the splits have together, which all have to be settled. `flags`
// is as for Scale.weigh.
pub fn Workshop.weigh(
  edit self,
  splits: [Split],
  chosen: [u32],
  flags: [Example],
  visit: fn([Int], Weight),
) {
  proved require all_among(splits, @counted)

  largest = chosen.max_by(id => splits[id].node_count()) else panic("there's a split to weigh")
  major = splits[largest].shape
  minor = @stack(splits, chosen, major.serial)
  room = @budget - @node_count
  widest = @scale.weigh(
    edit @numbering,
    edit @overlay,
    major.partition,
    minor.shape.partition,
    flags,
    room,
  )
  @peak_node_count = max(@peak_node_count, @node_count + widest)

  places = chosen.map(id => minor.serials.find(splits[id].shape.serial))
  var numbers = List.filled(chosen.size, 0)
  for i, cell in @overlay.pairs() {
    for k, id in chosen {
      part = if places[k] is some(place) { minor.parts[place][cell.b] } else { cell.a }
      numbers[k] = splits[id].numbers[if splits[id].numbers.size == 1 { 0 } else { part }]
    }

    visit(numbers, @scale.weights()[i])
  }
}

// Lays all of the splits' shapes over one another, apart from one.
fn Workshop.stack(edit self, splits: [Split], chosen: [u32], left_out: Int) -> Stack {
  proved require all_among(splits, @counted)
  claim if succeeds {
    result.is_sound()
      and @counted.has(result.shape)
      and keeps(result.shapes, @counted)
      and every id in chosen { id < splits.size and result.covers(splits[id], left_out) }
  }

  var stack = Stack { shape: @undivided }
  for id in chosen {
    if splits[id].shape.serial != left_out { @add_shape(edit stack, splits[id].shape) }
    if splits[id].pending is some(pending) and pending.rows.serial != left_out {
      @add_shape(edit stack, pending.rows)
    }
  }

  stack
}

fn Workshop.add_shape(edit self, edit stack: Stack, shape: Frozen<Shape>) {
  proved require @counted.has(stack.shape) and @counted.has(shape)
  proved require stack.is_sound() and keeps(stack.shapes, @counted)
  claim if succeeds {
    stack.is_sound()
      and @counted.has(stack.shape)
      and keeps(stack.shapes, @counted)
      and (shape.serial == 0 or stack.serials.has(shape.serial))
      and every serial in old stack.serials { stack.serials.has(serial) }
  }

  if shape.serial == @undivided.serial or stack.serials.has(shape.serial) { return }
  if stack.serials.is_empty() {
    stack.shape = shape
    stack.parts.push(List.filled_by(shape.partition.part_count, part => u32(part)))
  } else {
    @lay(stack.shape.partition, shape.partition)
    spec before = stack.parts
    for k, edit parts in stack.parts {
      invariant every j in 0..k {
        leads_to(stack.parts[j], @overlay.partition, stack.shapes[j].partition)
      }

      parts = @overlay.pairs().map(cell => parts[cell.a])
    }

    stack.parts.push(@overlay.pairs().map(cell => cell.b))
    prove leads_to(stack.parts[before.size], @overlay.partition, shape.partition)

    // If the overlay divides no part of one side, then it's that side over again.
    if is_just(@overlay.pairs(), shape.partition, cell => cell.b) {
      stack.shape = shape
    } else if not is_just(@overlay.pairs(), stack.shape.partition, cell => cell.a) {
      stack.shape = @new_shape(@overlay.to_partition())
    }
  }

  stack.serials.push(shape.serial)
  stack.shapes = proof_only(stack.shapes + [shape])
}

// Says whether the pairs are just one side's parts, in order.
inline fn is_just(pairs: [Pair], side: Partition, part_of: fn(Pair) -> u32) -> Bool {
  if pairs.size != side.part_count { return false }
  for i, cell in pairs {
    invariant every j in 0..i { part_of(pairs[j]) == j }

    if part_of(cell) != i { return false }
  }

  true
}

// Sets operand k to the split's number in each cell.
fn Workshop.read_cells(edit self, split: Split, major: Shape, minor: Stack, k: Int) {
  proved require minor.is_sound() and minor.covers(split, major.serial)
  proved require split.is_among(@counted) and @counted.has(major) and keeps(minor.shapes, @counted)
  claim identical(self, Workshop { ..old self, operands: @operands, offsets: @offsets })
  claim every j in 0..3 {
    if j != k { @operands[j] == (old @operands)[j] }
  }

  claim is_read(@operands[k], split, @cells, major, minor.shape)

  proof finds_part(split.shape, major, minor, @counted)
  edit out = @operands[k]
  resize(edit out, @cells.size, 0)
  if split.numbers.size == 1 { return out.fill(split.numbers[0]) }

  // A cell's place in the split is its row's offset, plus its column times the stride.
  resize(edit @offsets, minor.shape.partition.part_count, 0)
  @offsets.fill(0)
  var stride = add_offsets(edit @offsets, split.shape.serial, 1, major.serial, minor)
  if split.pending is some(pending) {
    proof finds_part(pending.rows, major, minor, @counted)
    columns = u32(split.shape.partition.part_count)
    stride += add_offsets(edit @offsets, pending.rows.serial, columns, major.serial, minor)

    // Offset and stride now lead each combination to its own cell of the pending table.
    prove every c: Combination {
      @offsets[minor.shape.partition.part(c)] + major.partition.part(c) * stride
        == cell_of(split.shape, pending.rows, c)
    }

    gather(@cells, @offsets, stride, edit out, place => split.numbers[pending.cells[place]])
  } else {
    gather(@cells, @offsets, stride, edit out, place => split.numbers[place])
  }
}

// Adds `step` times a shape's part to each row's offset, or returns it as a stride if the shape's
// parts are the columns.
fn add_offsets(edit offsets: [u32], serial: Int, step: u32, major: Int, minor: Stack) -> u32 {
  claim result == if serial == major { step } else { 0 }
  claim every row, offset in offsets {
    offset
      == (old offsets)[row] + if serial == major { 0 } else { step * minor.part_in(serial, row) }
  }

  if serial == major { return step }
  if minor.serials.find(serial) is some(place) {
    for row, part in minor.parts[place] { offsets[row] += step * part }
  }

  0
}

inline fn gather(cells: [Pair], offsets: [u32], stride: u32, edit out: [Int], at: fn(Int) -> Int) {
  require out.size == cells.size

  for i, cell in cells {
    out[i] = at(Int(offsets[cell.b]) + Int(cell.a) * Int(stride))
  }
}

// Merges the keys that are equal, and labels each with its place among those that it returns.
fn Workshop.distinct_numbers(edit self) -> List<Int> {
  claim all_differ(result) and are_labels(@labels, result.size) and @labels.size == @keys.size
  claim every i, label in @labels { result[label] == Int.wrap(@keys[i]) }
  claim identical(self, Workshop {
    ..old self,
    labels: @labels,
    distinct: @distinct,
    numbering: @numbering,
  })

  resize(edit @labels, @keys.size, 0)
  make_room(edit @distinct, @keys.size, 0)
  keys = @keys[..]
  count = @numbering.assign(
    i => keys[i],
    edit @labels,
    edit @distinct[..keys.size],
    new_is_rare: keys.size > 200,
  )
  @distinct[..count].map(key => Int.wrap(key))
}

// Makes a value whose table is the labels.
fn Workshop.of_table(
  edit self,
  shape: Frozen<Shape>,
  rows: Frozen<Shape>,
  take numbers: List<Int>,
) -> Split {
  proved require all_differ(numbers) and are_labels(@labels, numbers.size)
  proved require @counted.has(shape) and @counted.has(rows)
  proved require @labels.size == rows.partition.part_count * shape.partition.part_count
  claim if succeeds {
    result.is_among(@counted) and every c: Combination {
      result.at(c) == numbers[(old @labels)[cell_of(shape, rows, c)]]
    }
  }

  if rows.serial == @undivided.serial {
    if numbers.size == shape.partition.part_count { return Split { shape, pending: none, numbers } }
    if shape.partition.node_count <= @small_nodes { return @merged(shape, numbers) }
  }

  Split { shape, pending: Frozen.of(Pending { rows, cells: @labels }), numbers }
}

// Makes a value in which each part of the shape has its label's number.
fn Workshop.merged(edit self, shape: Frozen<Shape>, take numbers: List<Int>) -> Split {
  proved require all_differ(numbers) and are_labels(@labels, numbers.size)
  claim if succeeds {
    result.is_among(@counted) and result.pending is none and every c: Combination {
      result.at(c) == numbers[(old @labels)[shape.partition.part(c)]]
    }
  }

  @claim_room(shape.partition.node_count)
  partition = @merger.merge(edit @numbering, shape.partition, @labels, numbers.size)
  Split { shape: @new_shape(partition), pending: none, numbers }
}

// Does the same for the overlay's parts.
fn Workshop.of_overlay(edit self, take numbers: List<Int>) -> Split {
  proved require all_differ(numbers) and are_labels(@labels, numbers.size)
  proved require @overlay.partition.is_sound() and @labels.size == @overlay.partition.part_count
  claim if succeeds {
    result.is_among(@counted) and result.pending is none and every c: Combination {
      result.at(c) == numbers[(old @labels)[(old @overlay).partition.part(c)]]
    }
  }

  @claim_room(2 * @overlay.partition.node_count)
  partition = if numbers.size == @overlay.partition.part_count {
    @overlay.to_partition()
  } else {
    @merger.merge(edit @numbering, @overlay.partition, @labels, numbers.size)
  }

  Split { shape: @new_shape(partition), pending: none, numbers }
}

fn Workshop.lay(edit self, a: Partition, b: Partition) {
  proved require a.is_sound() and b.is_sound()
  claim if succeeds { @overlay.is_of(a, b) }

  // The overlay only has what the shapes have left of the budget, even if that isn't enough.
  claim @node_count + @overlay.partition.node_count <= @budget

  @overlay.lay(edit @numbering, a, b, @budget - @node_count)
  @claim_room(@overlay.partition.node_count)
}

fn Workshop.new_shape(edit self, take partition: Partition) -> Frozen<Shape> {
  proved require partition.nodes.size == partition.node_count and partition.is_sound()
  claim if succeeds {
    @counted.has(result)
      and result.partition.part_count == partition.part_count
      and every c: Combination { result.partition.part(c) == partition.part(c) }
  }

  if partition.node_count == 0 { return @undivided }
  @claim_room(partition.node_count)
  @node_count += partition.node_count
  @last_serial += 1
  shape = Frozen.of(Shape { serial: @last_serial, partition })
  @counted = proof_only(@counted + [shape])
  shape
}

// Stops counting the shapes that none of these splits has. No other split may be used again.
pub fn Workshop.recount(edit self, splits: [Split]) {
  proved require all_among(splits, @counted)
  claim all_among(splits, @counted)

  var nodes = 0, serials = Set<Int>()
  spec var kept: List<Shape> = [@undivided]
  for done, split in splits {
    invariant nodes_in(kept) <= nodes and keeps(kept, @counted) and kept.has(@undivided)
    invariant all_among(splits[..done], kept)
    invariant every serial in serials {
      any shape in kept { shape.serial == serial }
    }

    if split.pending is some(pending) {
      nodes += pending.rows.partition.node_count
      spec kept = kept + [pending.rows]
    }

    // Counting a small shape twice is quicker than looking it up.
    if @is_large(split) {
      if serials.has(split.shape.serial) { continue }
      serials.add(split.shape.serial)
    }

    nodes += split.node_count()
    spec kept = kept + [split.shape]
  }

  if nodes < @node_count { (@node_count, @counted) = (nodes, proof_only(kept)) }
}

fn Workshop.claim_room(edit self, nodes: Int) {
  if @node_count + nodes > @budget { fail OverBudget {} }
  @peak_node_count = max(@peak_node_count, @node_count + nodes)
}

inline fn resize<T: Copy>(edit list: List<T>, size: Size, filler: T) {
  from filler

  list.truncate(size)
  list.grow_to(size, filler)
}
