// Runs a program with no loops under all combinations together, each instruction at most once.
//
// Like src/machine.stet, it always runs the earliest step that any combinations have reached, and
// joins all that are there. But a value here covers every combination, and a set isn't worked out
// until it ends. So an alternative, or a whole lane, may turn out to have no combinations.
import ./arithmetic { Fault, Operator }
import ./bytecode { Operand }
import ./diagrams { Budget }
import ./outcome { Outcome }
import ./partitions { Level }
import ./plan { Edge, Plan }
import ./pool { Held, Limits, Pool, one, zero }
import ./schedule { Slot }
import ./trails { Trail, Trails, everyone }
import ./weights { Example, Weight, example_of_flag, weightless }

// Some combinations that are at the same step. `frame` is where their cells start. A cell that
// isn't live holds 0.
type Lane { trail: Trail, frame: Size }

// Some combinations that have ended at a step. `fields` is a range of the list of that name.
type Ending { slot: Slot, fault: Fault?, trail: Trail, fields: (Size, Size) }

// It's reused from one sample to the next, and only for one plan.
pub type Pass {
  pool: Pool,
  trails: Trails = Trails.new(),
  cells: List<Held> = [],
  free_frames: List<Size> = [],
  waiting: List<Lane?>,  // By slot.
  waiting_slots: Heap<Slot> = Heap(),
  endings: List<Ending> = [],
  fields: List<Held> = [],
  pub readonly instructions_run: Size = 0,
}
  claim every method { @pool.budget() == (old @pool).budget() }

pub spec fn Pass.budget(self) -> Int { @pool.budget() }

pub fn Pass.new(plan: Plan, budget: Budget, limits: Limits = Limits {}) -> Pass {
  claim result.budget() == budget

  Pass { pool: Pool.new(budget, limits), waiting: List.filled(plan.stages.size, none) }
}

pub fn Pass.peak_node_count(self) -> Size { @pool.peak_node_count() }

// `levels` has each flag's level. After it has run out of budget, it mustn't be used again.
pub fn Pass.run(edit self, plan: Plan, inputs: [Int], levels: [Level]) {
  var lane = @start(plan, inputs), slot: Slot = 0
  loop {
    @instructions_run += 1
    if @pool.is_due_for_collection() { @collect(lane) }
    if @execute(plan, levels, slot, edit lane) is some(edge) {
      @clear_dying(plan, lane, edge)
      if edge.to < (@waiting_slots.peek() else plan.stages.size) {
        slot = edge.to
        continue
      }

      @park(plan, lane, edge.to)
    } else {
      @free_frames.push(lane.frame)
    }

    slot = @waiting_slots.pop((a, b) => a < b) else return
    lane = @waiting[slot].take() else panic("a lane waits at each of the slots")
  }
}

fn Pass.start(edit self, plan: Plan, inputs: [Int]) -> Lane {
  require inputs.size == plan.input_cells.size

  @pool.is_sharing = true
  @trails.clear(@trails.traced)
  @free_frames.clear()
  @endings.clear()
  @fields.clear()
  @instructions_run = 0
  @cells.clear()
  @cells.grow_to(plan.cell_count, zero)
  for input, cell in plan.input_cells {
    if cell is some(at) { @cells[at] = @pool.number(inputs[input]) }
  }

  Lane { trail: everyone, frame: 0 }
}

// Returns the edge that the lane goes on by, or none if it has ended.
inline fn Pass.execute(
  edit self,
  plan: Plan,
  levels: [Level],
  slot: Slot,
  edit lane: Lane,
) -> Edge? {
  stage = plan.stages[slot]
  match stage.instruction {
    :set(to, from) => @cells[lane.frame + to] = @value(lane, from, levels)
    :compute(operator, to, left, right) => {
      (a, b) = (@value(lane, left, levels), @value(lane, right, levels))
      if stage.is_parting and (a.is_private() or b.is_private()) { @catch_up(operator, a, b) }
      answer = @pool.compute(operator, a, b) else try @drop_faults(slot, edit lane, operator, a, b)
      @cells[lane.frame + to] = answer
    }
    :jump(_) => {}
    :branch(condition, _, _) => {
      held = @value(lane, condition, levels)
      if stage.is_parting { @pool.catch_up(held) }
      return if held.is_number() {
        stage.edges[Int(held == zero)]
      } else {
        @fork(plan, stage.edges, edit lane, held)
      }
    }
    :finish(_, fields) => {
      start = @fields.size
      for field in fields { @fields.push(@value(lane, field, levels)) }
      @endings.push(Ending { slot, fault: none, trail: lane.trail, fields: (start, @fields.size) })
      return none
    }
    :give_up => panic("a program with no loops has no jumps to count")
  }

  stage.edges[0]
}

inline fn Pass.value(edit self, lane: Lane, operand: Operand, levels: [Level]) -> Held {
  match operand {
    :number(number) => @pool.number(number)
    :flag(flag) => @pool.flag(levels[flag])
    :register(cell) => @cells[lane.frame + cell]
  }
}

// A set that parts from the others needs a diagram of its own. If that came from a large value with
// changes pending, they'd be worked in once for the set and then again for the value.
fn Pass.catch_up(edit self, operator: Operator, a: Held, b: Held) {
  if @pool.compute_or_zero(operator, a, b).is_number() { return }
  @pool.catch_up(a)
  @pool.catch_up(b)
}

// Ends the combinations that fault. Returns the others' answer, or none if there are no others.
fn Pass.drop_faults(
  edit self,
  slot: Slot,
  edit lane: Lane,
  operator: Operator,
  a: Held,
  b: Held,
) -> Held? {
  for fault in Fault.all {
    faulty = @pool.faults(fault, operator, a, b)
    if faulty == zero { continue }
    trail = @trails.narrowed(@pool, lane.trail, faulty)
    @endings.push(Ending { slot, fault, trail, fields: (0, 0) })
    if faulty == one { return none }
    sound = @pool.compute_or_zero(:eq, faulty, zero)
    lane.trail = @trails.narrowed(@pool, lane.trail, sound)
  }

  @pool.compute_or_zero(operator, a, b)
}

// Parks the side of a branch that comes later, and returns the edge of the other.
fn Pass.fork(edit self, plan: Plan, edges: [Edge; 2], edit lane: Lane, condition: Held) -> Edge {
  sides = @pool.sides(condition)
  if sides[0].is_number() { return edges[Int(sides[0] == zero)] }

  later = Int(edges[1].to > edges[0].to)
  frame = @free_frames.pop() else @cells.size
  @cells.grow_to(frame + plan.cell_count, zero)
  @cells.copy_items(lane.frame, frame, plan.cell_count)
  other = Lane { trail: @trails.narrowed(@pool, lane.trail, sides[later]), frame }
  lane.trail = @trails.narrowed(@pool, lane.trail, sides[1 - later])
  @clear_dying(plan, other, edges[later])
  @park(plan, other, edges[later].to)
  edges[1 - later]
}

inline fn Pass.clear_dying(edit self, plan: Plan, lane: Lane, edge: Edge) {
  for i in edge.dying.0..edge.dying.1 { @cells[lane.frame + plan.dying[i]] = zero }
}

// Has the lane wait at the slot, joined with any that's there already.
fn Pass.park(edit self, plan: Plan, lane: Lane, slot: Slot) {
  earlier = @waiting[slot] else {
    @waiting[slot] = lane
    @waiting_slots.push(slot, (a, b) => a < b)
    return
  }

  parting = @trails.parting(earlier.trail, lane.trail)
  theirs = @trails.since(edit @pool, parting, earlier.trail)
  ours = @trails.since(edit @pool, parting, lane.trail)
  for cell in 0..plan.cell_count {
    (mine, other) = (@cells[lane.frame + cell], @cells[earlier.frame + cell])
    if mine != other {
      @cells[earlier.frame + cell] = @pool.choose(ours, mine, other)
    }
  }

  both = @pool.compute_or_zero(:either, theirs, ours)
  trail = @trails.narrowed(@pool, parting, both)
  @waiting[slot] = Lane { ..earlier, trail }
  @free_frames.push(lane.frame)
}

fn Pass.collect(edit self, running: Lane) {
  var trails: List<Trail> = [running.trail]
  for slot in @waiting_slots.unordered() {
    trails.push((@waiting[slot] else panic("a lane waits at each of the slots")).trail)
  }

  // A free frame may name values that have been freed.
  cell_count = @cells.size / (trails.size + @free_frames.size)
  for frame in @free_frames { @cells[frame..frame + cell_count].fill(zero) }

  @collect_with(@cells, trails)
}

// Keeps these cells and trails, and whatever the endings need.
fn Pass.collect_with(edit self, take cells: List<Held>, take trails: List<Trail>) {
  var roots = cells + @fields
  for ending in @endings { trails.push(ending.trail) }
  @trails.add_roots(@pool, trails, edit roots)
  @pool.collect(roots)
}

// Sums up how the last run ended, once, so that two with the same signature and levels have the
// same outcomes. Returns false if it can't, since some of its values won't last.
pub fn Pass.sign(edit self, edit signature: List<Int>) -> Bool {
  if @fields.any(held => held.is_private()) { return false }
  signature.clear()
  signature.push(@pool.generation)
  for ending in @endings {
    signature.push(3 * ending.slot + (ending.fault.map(fault => Int(fault)) else 2))
    for held in @fields[ending.fields.0..ending.fields.1] { signature.push(Int(held)) }
    if not @trails.sign(ending.trail, edit signature) { return false }
  }

  true
}

// Returns the last run's outcomes. An example's bits are in the order of the flags' first uses.
pub fn Pass.outcomes(edit self, plan: Plan, levels: [Level]) -> Map<Outcome, Weight> {
  var flags = List.filled(levels.size, Example(0)), found = Map<Outcome, Weight>()
  for bit, flag in plan.flags_by_first_use { flags[levels[flag]] = example_of_flag(bit) }

  // If these sets come again, then so will the whole report.
  @pool.is_sharing = false
  for index in 0..@endings.size {
    if @pool.is_due_for_collection() { @collect_with([], []) }
    ending = @endings[index]
    stage = plan.stages[ending.slot]
    set = @trails.since(edit @pool, everyone, ending.trail)
    @pool.weigh(set, @fields[ending.fields.0..ending.fields.1], flags, (fields, weight) => {
      outcome: Outcome = match (ending.fault, stage.instruction) {
        (some(fault), _) => :faulted(fault, stage.line)
        (none, :finish(verdict, _)) => :returned(verdict, fields)
        else => panic("a run ends at a fault or a return")
      }

      edit total = found.get_or_insert(outcome, weightless)
      total = total.plus(weight)
    })
  }

  found
}
