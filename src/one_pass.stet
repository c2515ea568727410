// Runs a program with no loops under all combinations together, each instruction at most once.
//
// Like src/machine.stet, it always runs the earliest step that any combinations have reached, and
// joins all that are there. But a value here covers every combination, and a set isn't worked out
// until it ends. So an alternative, or a whole lane, may turn out to have no combinations.
part proofs/one_pass

import ./alone { Steps }
import ./arithmetic { Fault, Operator }
import ./bytecode { Operand }
import ./combination { Combination, untraced }
import ./diagrams { Budget }
import ./outcome { Outcome }
import ./partitions { Level }
import ./plan { Edge, Plan, is_below }
import ./plan_alone { State, dies, first_cells, next_state, state_after, value_of }
import ./pool { Held, Limits, Pool, one, zero }
import ./rollout { Rollout, Rule, Setting }
import ./schedule { Slot }
import ./suspects { Search, Suspects }
import ./trails { Trail, Trails, everyone }
import ./weights { Example, Weight, example_of_flag, weightless }

// Some combinations that are at the same step. `frame` is where their cells start. A cell that
// isn't live holds 0.
type Lane { trail: Trail, frame: Size }

// Some combinations that have ended at a step. `fields` is a range of the list of that name.
type Ending { slot: Slot, fault: Fault?, trail: Trail, fields: (Size, Size) }

// It's reused from one sample to the next, and only for one plan.
pub type Pass {
  pool: Pool,
  trails: Trails = Trails.new(),
  pub readonly cell_count: Size,  // In each frame.
  cells: List<Held> = [],
  free_frames: List<Size> = [],
  waiting: List<Lane?>,  // By slot.
  waiting_slots: Heap<Slot> = Heap(),
  endings: List<Ending> = [],
  fields: List<Held> = [],
  allowed: Held = one,  // It's 1 in the combinations that are to be counted, and 0 elsewhere.
  pub readonly instructions_run: Size = 0,
}
  claim every method {
    @pool.budget() == (old @pool).budget() and @cell_count == old @cell_count
  }

  // Nothing that it may use again has been freed.
  claim @trails.agree_with(@pool)
  claim every held in @cells { @pool.holds(held) }
  claim every held in @fields { @pool.holds(held) }
  claim @pool.holds(@allowed)
  claim every ending in @endings {
    @trails.holds(ending.trail) and ending.fields.1 <= @fields.size
  }
  claim every slot, parked in @waiting {
    if parked is some(lane) {
      @trails.holds(lane.trail) and @waiting_slots.unordered().has(slot)
    }
  }

  // No two lanes share a cell.
  claim are_apart(@waiting, @free_frames, @cell_count, @cells.size)

pub spec fn Pass.budget(self) -> Int { @pool.budget() }

// The traced combination is in just one ending, which has this step, fault and fields.
pub spec fn Pass.has_ended(self, state: State) -> Bool {
  :ended(slot, fault, numbers) = state else return false
  any index, ending in @endings {
    (every i, other in @endings { @trails.has(other.trail) == (i == index) })
      and ending.slot == slot
      and ending.fault == fault
      and ending.fields.1 - ending.fields.0 == numbers.size
      and @reads(@fields, ending.fields.0, numbers)
  }
}

pub fn Pass.new(plan: Plan, budget: Budget, limits: Limits = Limits {}) -> Pass {
  claim result.budget() == budget

  Pass {
    pool: Pool.new(budget, limits),
    cell_count: plan.cell_count,
    waiting: List.filled(plan.stages.size, none),
  }
}

pub fn Pass.peak_node_count(self) -> Size { @pool.peak_node_count() }

// `levels` has each flag's level. After it has run out of budget, it mustn't be used again.
//
// `traced` is only for the claim. It can't affect the run, so that holds for every combination.
pub fn Pass.run(
  edit self,
  plan: Plan,
  inputs: [Int],
  levels: [Level],
  traced: ProofOnly<Combination> = untraced(),
) {
  require plan.cell_count == @cell_count, @waiting_slots.is_empty()

  // A combination is in exactly one ending, and that's the one it comes to alone.
  claim if succeeds {
    @trails.traced == traced and any steps: Steps {
      @has_ended(state_after(steps.count, plan, inputs, levels, traced))
    }
  }

  var lane = @start(plan, inputs, traced), slot: Slot = 0
  spec var steps = Steps { count: 0 }
  loop {
    invariant @trails.traced == traced and @is_in_hand(lane) and steps.count >= 0
    invariant @follows(
      lane,
      Edge { to: slot },
      plan,
      state_after(steps.count, plan, inputs, levels, traced),
    )

    spec before = state_after(steps.count, plan, inputs, levels, traced)
    spec steps = Steps { count: steps.count + Int(@trails.has(lane.trail)) }
    spec state = state_after(steps.count, plan, inputs, levels, traced)
    @instructions_run += 1
    if @pool.is_due_for_collection() { @collect(lane.trail) }
    proof takes_step(self, lane, slot, plan, levels, before)
    if @execute(plan, levels, slot, edit lane, proof_only(state)) is some(edge) {
      @clear_dying(plan, lane, edge, proof_only(state))
      if edge.to < (@waiting_slots.peek() else plan.stages.size) {
        slot = edge.to
        continue
      }

      @park(lane, edge.to, proof_only(state))
    } else {
      @free_frames.push(lane.frame)
    }

    (slot, lane) = @resume(proof_only(state)) else return
  }
}

// Takes the lane that waits at the earliest slot.
inline fn Pass.resume(edit self, state: ProofOnly<State>) -> (Slot, Lane)? {
  proved require @has_put_by(state)
  claim @trails.traced == old @trails.traced
  claim if result is some((slot, lane)) {
    @is_in_hand(lane)
      and if @trails.has(lane.trail) {
        @lacks_traced() and @stands(lane, slot, state)
      } else {
        @has_put_by(state)
      }
  } else {
    @has_ended(state)
  }

  slot = try @waiting_slots.pop((a, b) => a < b)
  (slot, @waiting[slot].take() else panic("a lane waits at each of the slots"))
}

fn Pass.start(edit self, plan: Plan, inputs: [Int], traced: ProofOnly<Combination>) -> Lane {
  require inputs.size == plan.input_cells.size
  proved require plan.cell_count == @cell_count and @waiting_slots.is_empty()
  claim @trails.traced == traced
    and @is_in_hand(result)
    and @trails.has(result.trail)
    and @lacks_traced()
  claim @reads(@cells, result.frame, first_cells(plan, inputs, inputs.size))

  @pool.is_sharing = true
  @trails.clear(traced)
  @free_frames.clear()
  @endings.clear()
  @fields.clear()
  @instructions_run = 0
  @cells.clear()
  @cells.grow_to(@cell_count, zero)
  for input, cell in plan.input_cells {
    invariant @cells.size == @cell_count and @reads(@cells, 0, first_cells(plan, inputs, input))
    invariant @trails.agree_with(@pool) and every held in @cells { @pool.holds(held) }

    if cell is some(at) { @cells[at] = @pool.number(inputs[input]) }
  }

  Lane { trail: everyone, frame: 0 }
}

// Returns the edge that the lane goes on by, or none if it has ended.
inline fn Pass.execute(
  edit self,
  plan: Plan,
  levels: [Level],
  slot: Slot,
  edit lane: Lane,
  after: ProofOnly<State>,
) -> Edge? {
  proved require plan.cell_count == @cell_count and @is_in_hand(lane)
  proved require @is_bound_for(after, lane, slot, plan, levels)
  claim @trails.traced == old @trails.traced
  claim if succeeds {
    @is_in_hand(lane)
      and if result is some(edge) { @follows(lane, edge, plan, after) } else { @has_put_by(after) }
  }

  stage = plan.stages[slot]
  match stage.instruction {
    :set(to, from) => {
      held = @value(lane, from, levels)
      @write(plan, lane, to, held, stage.edges[0], after)
    }
    :compute(operator, to, left, right) => {
      (a, b) = (@value(lane, left, levels), @value(lane, right, levels))
      if stage.is_parting and (a.is_private() or b.is_private()) { @catch_up(operator, a, b) }
      answer = @pool.compute(operator, a, b)
      proof stays_put(old self, self, after)
      spec expected = operator.apply(
        (old self).operand(lane, left, levels),
        (old self).operand(lane, right, levels),
      )
      prove @pool.answer_at(operator, a, b, @trails.traced) == expected
      held = answer else try @drop_faults(slot, edit lane, operator, a, b, after)

      proof still_leads(
        old self,
        self,
        after,
        old lane,
        stage.edges[0],
        plan,
        to,
        @pool.at(held, @trails.traced),
      )
      @write(plan, lane, to, held, stage.edges[0], after)
    }
    :jump(_) => {}
    :branch(condition, _, _) => {
      held = @value(lane, condition, levels)
      if stage.is_parting { @pool.catch_up(held) }
      spec taken = stage.edges[Int(@pool.at(held, @trails.traced) == 0)]
      proof still_leads(old self, self, after, lane, taken, plan, -1, 0)
      return if held.is_number() {
        stage.edges[Int(held == zero)]
      } else {
        @fork(plan, stage.edges, edit lane, held, after)
      }
    }
    :finish(_, fields) => {
      @finish(slot, lane, fields, levels, after)
      return none
    }
    :give_up => panic("a program with no loops has no jumps to count")
  }

  stage.edges[0]
}

inline fn Pass.write(
  edit self,
  plan: Plan,
  lane: Lane,
  cell: Size,
  held: Held,
  edge: Edge,
  after: ProofOnly<State>,
) {
  proved require @is_in_hand(lane) and cell < @cell_count and @pool.holds(held)
  proved require if @trails.has(lane.trail) {
    @lacks_traced() and @leads_to(after, lane, edge, plan, cell, @pool.at(held, @trails.traced))
  } else {
    @has_put_by(after)
  }

  claim @is_in_hand(lane) and @follows(lane, edge, plan, after)

  @cells[lane.frame + cell] = held
}

inline fn Pass.finish(
  edit self,
  slot: Slot,
  lane: Lane,
  fields: [Operand],
  levels: [Level],
  after: ProofOnly<State>,
) {
  proved require @is_in_hand(lane)
  proved require if @trails.has(lane.trail) {
    @lacks_traced() and @ends_in(after, lane, slot, fields, levels)
  } else {
    @has_put_by(after)
  }

  claim @trails.traced == old @trails.traced
  claim if succeeds { @is_in_hand(lane) and @has_put_by(after) }

  start = @fields.size
  for done, field in fields {
    invariant @only_adds_values(old self) and @fields.size == start + done
    invariant every i in 0..done {
      @number_in(@fields, start + i) == (old self).operand(lane, fields[i], levels)
    }

    @fields.push(@value(lane, field, levels))
  }

  @endings.push(Ending { slot, fault: none, trail: lane.trail, fields: (start, @fields.size) })
}

inline fn Pass.value(edit self, lane: Lane, operand: Operand, levels: [Level]) -> Held {
  claim @only_adds_values(old self) and @fields == old @fields
  claim if succeeds {
    @pool.holds(result)
      and @pool.at(result, @trails.traced) == (old self).operand(lane, operand, levels)
  }

  match operand {
    :number(number) => @pool.number(number)
    :flag(flag) => @pool.flag(levels[flag])
    :register(cell) => @cells[lane.frame + cell]
  }
}

// A set that parts from the others needs a diagram of its own. If that came from a large value with
// changes pending, they'd be worked in once for the set and then again for the value.
fn Pass.catch_up(edit self, operator: Operator, a: Held, b: Held) {
  proved require @pool.holds(a) and @pool.holds(b)
  claim @only_adds_values(old self)

  if @pool.compute_or_zero(operator, a, b).is_number() { return }
  @pool.catch_up(a)
  @pool.catch_up(b)
}

// Ends the combinations that fault. Returns the others' answer, or none if there are no others.
fn Pass.drop_faults(
  edit self,
  slot: Slot,
  edit lane: Lane,
  operator: Operator,
  a: Held,
  b: Held,
  after: ProofOnly<State>,
) -> Held? {
  proved require @is_in_hand(lane) and @pool.holds(a) and @pool.holds(b)
  proved require if @trails.has(lane.trail) {
    @lacks_traced()
      and if @pool.answer_at(operator, a, b, @trails.traced) is :fault(fault) {
        after == :ended(slot, fault, [])
      } else {
        true
      }
  } else {
    @has_put_by(after)
  }

  claim @trails.traced == old @trails.traced and lane.frame == old lane.frame
  claim @cells == old @cells and @pool.keeps_all(old @pool)
  claim if succeeds {
    @is_in_hand(lane) and if result is some(held) { @pool.holds(held) } else { true }
  }

  claim if succeeds {
    if result is some(held) and @trails.has(lane.trail) {
      @lacks_traced()
        and (old @trails).has(old lane.trail)
        and (old @pool).answer_at(operator, a, b, @trails.traced)
          == :number(@pool.at(held, @trails.traced))
    } else {
      @has_put_by(after)
    }
  }

  spec answer = @pool.answer_at(operator, a, b, @trails.traced)
  for done, fault in Fault.all {
    invariant @cells == old @cells and @pool.keeps_all(old @pool) and @is_in_hand(lane)
    invariant if @trails.has(lane.trail) {
      @lacks_traced()
        and (old @trails).has(old lane.trail)
        and every i in 0..done { answer != :fault(Fault.all[i]) }
    } else {
      @has_put_by(after)
    }

    faulty = @pool.faults(fault, operator, a, b)
    if faulty == zero { continue }
    trail = @trails.narrowed(@pool, lane.trail, faulty)
    @endings.push(Ending { slot, fault, trail, fields: (0, 0) })
    if faulty == one { return none }
    sound = @pool.compute_or_zero(:eq, faulty, zero)
    lane.trail = @trails.narrowed(@pool, lane.trail, sound)
  }

  @pool.compute_or_zero(operator, a, b)
}

// Parks the side of a branch that comes later, and returns the edge of the other.
fn Pass.fork(
  edit self,
  plan: Plan,
  edges: [Edge; 2],
  edit lane: Lane,
  condition: Held,
  after: ProofOnly<State>,
) -> Edge {
  proved require plan.cell_count == @cell_count and @is_in_hand(lane) and @pool.holds(condition)
  proved require @follows(lane, edges[Int(@pool.at(condition, @trails.traced) == 0)], plan, after)
  claim @trails.traced == old @trails.traced
  claim if succeeds { @is_in_hand(lane) and @follows(lane, result, plan, after) }

  sides = @pool.sides(condition)
  if sides[0].is_number() { return edges[Int(sides[0] == zero)] }

  later = Int(edges[1].to > edges[0].to)
  frame = @copy_frame(lane.frame)
  other = Lane { trail: @trails.narrowed(@pool, lane.trail, sides[later]), frame }
  lane.trail = @trails.narrowed(@pool, lane.trail, sides[1 - later])
  prove if @trails.has(lane.trail) {
    not @trails.has(other.trail) and @follows(lane, edges[1 - later], plan, after)
  } else {
    @follows(other, edges[later], plan, after)
  }

  @clear_dying(plan, other, edges[later], after)
  @park(other, edges[later].to, after)
  edges[1 - later]
}

// Returns a frame that no lane has, with the same values.
inline fn Pass.copy_frame(edit self, from: Size) -> Size {
  proved require @is_spare(from)
  claim @is_spare(result) and @is_spare(from) and is_apart(from, result, @cell_count)
  claim identical(self, Pass { ..old self, cells: @cells, free_frames: @free_frames })
  claim every i in 0..@cell_count { @cells[result + i] == (old @cells)[from + i] }
  claim same_outside(old @cells, @cells, result, @cell_count)

  frame = @free_frames.pop() else @cells.size
  @cells.grow_to(frame + @cell_count, zero)
  @cells.copy_items(from, frame, @cell_count)
  frame
}

inline fn Pass.clear_dying(edit self, plan: Plan, lane: Lane, edge: Edge, state: ProofOnly<State>) {
  proved require plan.cell_count == @cell_count and @is_in_hand(lane)
  claim identical(self, Pass { ..old self, cells: @cells })
  claim same_outside(old @cells, @cells, lane.frame, @cell_count)
  claim if (old self).follows(lane, edge, plan, state) {
    @follows(lane, Edge { to: edge.to }, plan, state)
  }

  claim if (old self).has_put_by(state) { @has_put_by(state) }

  for i in edge.dying.0..edge.dying.1 {
    invariant @cells.size == old @cells.size and every at, held in @cells {
      held
        == if dies(at - lane.frame, Edge { ..edge, dying: (edge.dying.0, i) }, plan) {
          zero
        } else {
          (old @cells)[at]
        }
    }

    @cells[lane.frame + plan.dying[i]] = zero
  }
}

// Has the lane wait at the slot, joined with any that's there already.
fn Pass.park(edit self, lane: Lane, slot: Slot, state: ProofOnly<State>) {
  proved require @is_in_hand(lane)
  proved require if @trails.has(lane.trail) { @lacks_traced() and @stands(lane, slot, state) }
  claim @trails.keeps_all(old @trails) and @pool.keeps_all(old @pool)
  claim if succeeds {
    if (old @trails).has(lane.trail) or (old self).has_put_by(state) {
      @has_put_by(state)
    } else {
      if (old self).lacks_traced() { @lacks_traced() }
    }
  }

  claim if succeeds { @spares_others(old self, lane.frame) }

  earlier = @waiting[slot] else {
    @waiting[slot] = lane
    @waiting_slots.push(slot, (a, b) => a < b)
    return
  }

  parting = @trails.parting(earlier.trail, lane.trail)
  theirs = @trails.since(edit @pool, parting, earlier.trail)
  ours = @trails.since(edit @pool, parting, lane.trail)
  @choose_cells(ours, lane.frame, earlier.frame)
  both = @pool.compute_or_zero(:either, theirs, ours)
  trail = @trails.narrowed(@pool, parting, both)
  @waiting[slot] = Lane { ..earlier, trail }
  @free_frames.push(lane.frame)
}

// Gives one frame the other's values, wherever the condition is 1.
inline fn Pass.choose_cells(edit self, condition: Held, from: Size, to: Size) {
  proved require @pool.holds(condition) and is_apart(from, to, @cell_count)
  claim identical(self, Pass { ..old self, cells: @cells, pool: @pool })
    and @pool.keeps_all(old @pool)
  claim same_outside(old @cells, @cells, to, @cell_count)
  claim if succeeds { @has_chosen(old self, condition, from, to, @cell_count) }

  for cell in 0..@cell_count {
    invariant @pool.keeps_all(old @pool) and every held in @cells { @pool.holds(held) }
    invariant same_outside(old @cells, @cells, to, cell)
      and @has_chosen(old self, condition, from, to, cell)

    (mine, other) = (@cells[from + cell], @cells[to + cell])
    if mine != other { @cells[to + cell] = @pool.choose(condition, mine, other) }
  }
}

// Keeps the running lane, those that are waiting, whatever the endings need, and the `others`.
fn Pass.collect(edit self, running: Trail, others: [Held] = []) {
  proved require @trails.holds(running)
  claim @trails.holds(running) and @trails.has(running) == (old @trails).has(running)
  claim @is_tidied(old self)
  claim @pool.keeps(old @pool, @allowed)
  claim every held in others {
    if (old @pool).holds(held) { @pool.keeps(old @pool, held) }
  }

  var trails: List<Trail> = [running]
  for done, slot in @waiting_slots.unordered() {
    invariant every i in 0..done {
      @waiting.get(@waiting_slots.unordered()[i]) is some(some(lane)) and trails.has(lane.trail)
    }

    trails.push((@waiting[slot] else panic("a lane waits at each of the slots")).trail)
  }

  trails.append(@endings.map(ending => ending.trail))

  // What's left in a free frame isn't needed.
  for frame in @free_frames {
    invariant @cells.size == old @cells.size and every at, held in @cells {
      held == (old @cells)[at]
        or (held == zero and any free in @free_frames { free <= at < free + @cell_count })
    }

    @cells[frame..frame + @cell_count].fill(zero)
  }

  var roots = @cells + @fields + others
  if @allowed != one { roots.push(@allowed) }
  @trails.add_roots(@pool, trails, edit roots)
  @pool.collect(roots)
}

// From now on, the outcomes leave out each combination that a rule matches. It has to be called
// again whenever the levels change.
pub fn Pass.allow(edit self, rules: [Rule], levels: [Level]) {
  claim if succeeds {
    every c: Combination {
      @pool.at(@allowed, c) == Int(every rule in rules { not matches(rule, levels, c) })
    }
  }

  @allowed = one
  for done, rule in rules {
    invariant every c: Combination {
      @pool.at(@allowed, c) == Int(every i in 0..done { not matches(rules[i], levels, c) })
    }

    if @pool.is_due_for_collection() { @collect(everyone) }
    @allowed = without(edit @pool, @allowed, rule, levels)
  }
}

// Takes what the rule matches out of a set, which is 1 in its members and 0 elsewhere.
fn without(edit pool: Pool, set: Held, rule: Rule, levels: [Level]) -> Held {
  proved require pool.holds(set)
  claim pool.keeps_all(old pool) and pool.budget() == (old pool).budget()
  claim if succeeds {
    pool.holds(result) and every c: Combination {
      pool.at(result, c) == Int((old pool).at(set, c) > Int(matches(rule, levels, c)))
    }
  }

  var matched = one
  for done, setting in rule.settings {
    invariant pool.keeps_all(old pool) and pool.holds(matched)
    invariant every c: Combination {
      pool.at(matched, c) == Int(every i in 0..done { is_in(rule.settings[i], levels, c) })
    }

    flag = pool.flag(levels[setting.flag])
    matched = pool.compute_or_zero(if setting.is_on { :both } else { :gt }, matched, flag)
  }

  pool.compute_or_zero(:gt, set, matched)
}

// Sums up how the last run ended, once, so that two with the same signature and levels have the
// same outcomes. Returns false if it can't, since some of its values won't last.
pub fn Pass.sign(edit self, edit signature: List<Int>) -> Bool {
  if @fields.any(held => held.is_private()) { return false }
  signature.clear()
  signature.push(@pool.generation)
  for ending in @endings {
    invariant @trails.agree_with(@pool) and @trails.keeps_all(old @trails)

    signature.push(3 * ending.slot + (ending.fault.map(fault => Int(fault)) else 2))
    for held in @fields[ending.fields.0..ending.fields.1] { signature.push(Int(held)) }
    if not @trails.sign(ending.trail, edit signature) { return false }
  }

  true
}

// Returns the last run's outcomes. An example's bits are in the order of the flags' first uses.
pub fn Pass.outcomes(edit self, plan: Plan, levels: [Level]) -> Map<Outcome, Weight> {
  flags = examples_by_level(plan, levels)
  var found = Map<Outcome, Weight>()

  // If these sets come again, then so will the whole report.
  @pool.is_sharing = false
  for index in 0..@endings.size {
    if @pool.is_due_for_collection() { @collect(everyone) }
    ending = @endings[index]
    set = @trails.since(edit @pool, everyone, ending.trail)
    @pool.weigh(
      set,
      @allowed,
      @fields[ending.fields.0..ending.fields.1],
      flags,
      (fields, weight) => {
        edit total = found.get_or_insert(ending.outcome(plan, fields), weightless)
        total = total.plus(weight)
      },
    )
  }

  found
}

fn examples_by_level(plan: Plan, levels: [Level]) -> List<Example> {
  var flags = List.filled(levels.size, Example(0))
  for bit, flag in plan.flags_by_first_use { flags[levels[flag]] = example_of_flag(bit) }
  flags
}

inline fn Ending.outcome(self, plan: Plan, fields: [Int]) -> Outcome {
  stage = plan.stages[@slot]
  match (@fault, stage.instruction) {
    (some(fault), _) => :faulted(fault, stage.line)
    (none, :finish(kind, _)) => :returned(kind, fields)
    else => panic("a run ends at a fault or a return")
  }
}

// Answers a search about the last run.
pub fn Pass.seek(
  edit self,
  plan: Plan,
  levels: [Level],
  rollout: Rollout,
  search: Search,
) -> Suspects {
  @pool.is_sharing = false
  bad = @bad_set(plan, rollout)
  flags = examples_by_level(plan, levels)

  // The causes and suspects make a small diagram, so the large one needn't be rebuilt for each.
  var uncovered = one, found = List<List<Bool>>()
  for cause in search.known {
    uncovered = without(edit @pool, uncovered, Rule.against(cause), levels)
  }

  loop {
    if @pool.is_due_for_collection() { @collect(everyone, [bad, uncovered]) }
    var left = weightless
    @pool.weigh(bad, uncovered, [], flags, (_, weight) => { left = left.plus(weight) })
    if left == weightless { return Suspects { found, rest: :cleared } }

    suspect = plan.flags_of(left.simplest)
    found.push(suspect)
    if found.size >= search.wanted { return Suspects { found, rest: :unexamined } }
    uncovered = without(edit @pool, uncovered, Rule.against(suspect), levels)
  }
}

// Gives 1 in the allowed combinations that ended badly, and 0 elsewhere.
fn Pass.bad_set(edit self, plan: Plan, rollout: Rollout) -> Held {
  claim if succeeds { @pool.holds(result) }

  var bad = zero
  for index in 0..@endings.size {
    if not rollout.is_bad(@endings[index].outcome(plan, [])) { continue }
    if @pool.is_due_for_collection() { @collect(everyone, [bad]) }
    set = @trails.since(edit @pool, everyone, @endings[index].trail)
    bad = @pool.compute_or_zero(:either, bad, set)
  }

  @pool.compute_or_zero(:both, bad, @allowed)
}
