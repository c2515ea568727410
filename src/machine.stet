// Runs a program under all combinations of its flags together.
part proofs/machine

import ./allowed
import ./alone {
  State, Steps, ends_in, ends_within, jumps_after, next_state, number_of, state_after,
}
import ./bytecode { Operand, Program, Register }
import ./combination { Combination, untraced }
import ./diagrams { Budget, Diagram, Store, nothing }
import ./outcome { Outcome }
import ./pairing
import ./rollout { Rule, is_allowed }
import ./schedule { Exit, Schedule, Slot }
import ./value { Alternative, Value, all_say, divide, outlasts_collection, outlasts_operation }

// Each allowed combination is in just one of these sets, and no other is in any. Some are
// unfinished only if the budget ran out.
pub data Exploration {
  store: Store,
  outcomes: Map<Outcome, Diagram>,
  unfinished: List<Diagram>,
  // These add up the work of all the branches. What many combinations run together counts once.
  instructions_run: Size,
  backward_jumps_run: Size,
}

// The combination is in just one of the sets. If that's an outcome's, it's the one it gets alone.
pub spec fn Exploration.is_right(self, program: Program, inputs: [Int], c: Combination) -> Bool {
  is_finished = any _, set in @outcomes { @store.has(set, c) }
  @unfinished.count(set => @store.has(set, c)) == Int(not is_finished)
    and every outcome, set in @outcomes {
      if @store.has(set, c) {
        ends_in(outcome, program, inputs, c)
          and every other, theirs in @outcomes { other == outcome or not @store.has(theirs, c) }
      }
    }
}

pub spec fn Exploration.is_within(
  self,
  limit: Int,
  program: Program,
  inputs: [Int],
  c: Combination,
) -> Bool {
  every outcome, set in @outcomes {
    if @store.has(set, c) { ends_within(limit, outcome, program, inputs, c) }
  }
}

pub spec fn Exploration.holds_outcomes(self) -> Bool {
  every _, set in @outcomes { @store.holds(set) }
}

pub spec fn Exploration.leaves_out(self, c: Combination) -> Bool {
  @unfinished.count(set => @store.has(set, c)) == 0
    and every _, set in @outcomes { not @store.has(set, c) }
}

// Some combinations that are at the same step. A register that isn't live holds none.
type Lane {
  slot: Slot,
  set: Diagram,
  registers: List<Value?>,
  jump_bound: Size,  // None of its combinations has taken more backward jumps than this.
  has_traced: ProofOnly<Bool>,
}

type Machine {
  program: read Program,
  schedule: read Schedule,
  store: Store,
  running: List<Lane> = [],  // All the lanes at the earliest slot.
  waiting: Heap<Lane>,
  outcomes: Map<Outcome, Diagram> = Map(),
  instructions_run: Size = 0,
  backward_jumps_run: Size = 0,
  peak_jump_bound: Size = 0,  // The highest `jump_bound` that any lane has had.
  // How far the store's traced combination has come.
  inputs: ProofOnly<List<Int>>,
  is_started: ProofOnly<Bool>,
  steps: ProofOnly<Steps>,
  alone: ProofOnly<State>,
}
  claim every method {
    identical(@program, old @program)
      and identical(@schedule, old @schedule)
      and identical(@inputs, old @inputs)
      and @is_started == old @is_started
      and identical(@store.traced, old @store.traced)
  }
  claim @schedule.is_of(@program) and every lane in @running { lane.slot == @running[0].slot }
  claim @steps.count >= 0
    and identical(
      @alone,
      if @is_started {
        state_after(@steps.count, @program, @inputs, @store.traced)
      } else {
        :ruled_out
      },
    )

  // It's in one lane, with the registers that it has alone, or else in the outcome that it has
  // alone.
  claim are_sound(@running, @store, @schedule, @alone)
    and are_sound(@waiting.unordered(), @store, @schedule, @alone)
  claim holders(@running) + holders(@waiting.unordered()) == Int(@alone is :running(_, _))
  claim are_outcomes(@outcomes, @store, @alone)

  // Its backward jumps are never undercounted.
  claim @schedule.marks_jumps()
  claim if @is_started {
    taken = jumps_after(@steps.count, @program, @inputs, @store.traced)
    taken <= @peak_jump_bound
      and allow_for(@running, taken)
      and allow_for(@waiting.unordered(), taken)
  }

// What an instruction does to a lane. Working it out can run out of nodes, but applying it can't.
type Effect {
  write: (Register, Value)? = none,
  by_exit: [Diagram; 2] = [nothing, nothing],
  // The outcomes that it adds combinations to, each with its whole new set.
  outcomes: List<(Outcome, Diagram)> = [],
}

// Returns none if a combination may have taken more than `max_jumps` backward jumps. It only fails
// if the rules themselves outgrow the budget.
//
// `traced` is only for the claim. It can't affect the run, so that holds for every combination.
pub fn explore(
  program: Program,
  schedule: Schedule,
  inputs: [Int],
  rules: [Rule],
  budget: Budget,
  max_jumps: Size?,
  traced: ProofOnly<Combination> = untraced(),
) -> Exploration? {
  require inputs.size == program.input_count, schedule.is_of(program), schedule.marks_jumps()
  claim if succeeds and result is some(found) { found.holds_outcomes() }
  claim if succeeds and result is some(found) {
    if is_allowed(rules, traced) {
      found.is_right(program, inputs, traced)
    } else {
      found.leaves_out(traced)
    }
  }

  // A combination that would pass the limit is never given an outcome here.
  claim if succeeds and result is some(found) and max_jumps is some(limit) {
    found.is_within(limit, program, inputs, traced)
  }

  // A flag that's used later is tested sooner, so that bringing it in puts one node on top of a
  // diagram and doesn't rebuild the rest.
  var store = Store.new(schedule.flags_by_first_use, budget, traced)
  set = allowed.diagram(edit store, rules)
  spec is_started = is_allowed(rules, traced)
  spec start: State = if is_started { state_after(0, program, inputs, traced) } else { :ruled_out }
  registers: List<Value?> =
    List.filled_by(program.registers.size, i => inputs.get(i).map(number => :same(number)))
  var waiting = Heap<Lane>()
  if set != nothing {
    send(edit waiting, schedule.entry, set, registers, 0, store, schedule, proof_only(start))
  }

  var machine = Machine {
    program,
    schedule,
    store,
    waiting,
    inputs: proof_only(inputs),
    is_started: proof_only(is_started),
    steps: proof_only(Steps { count: 0 }),
    alone: proof_only(start),
  }

  machine.gather()
  while not machine.running.is_empty() {
    invariant if max_jumps is some(limit) { machine.peak_jump_bound <= limit }

    machine.advance_within_budget() catch _ { break }
    if max_jumps is some(limit) and machine.peak_jump_bound > limit { return none }
  }

  machine.into_exploration()
}

fn Machine.into_exploration(take self) -> Exploration {
  claim result.holds_outcomes()
  claim result.is_within(@peak_jump_bound, @program, @inputs, old @store.traced)
  claim if @is_started {
    result.is_right(@program, @inputs, old @store.traced)
  } else {
    result.leaves_out(old @store.traced)
  }

  unfinished = @running.map(lane => lane.set) + @waiting.unordered().map(lane => lane.set)
  proof counts_sets(@running, @waiting.unordered(), unfinished, @store)
  Exploration {
    store: take @store,
    outcomes: take @outcomes,
    unfinished,
    instructions_run: @instructions_run,
    backward_jumps_run: @backward_jumps_run,
  }
}

// Only fails if there's no room even without the nodes that earlier steps left behind.
fn Machine.advance_within_budget(edit self) {
  claim if fails { @peak_jump_bound == old @peak_jump_bound }

  if @store.is_due_for_collection() { @collect() }
  @advance() catch _ {
    @collect()
    @advance()
  }
}

fn Machine.collect(edit self) {
  var roots = @outcomes.values()
  add_roots(@running, edit roots)
  add_roots(@waiting.unordered(), edit roots)
  @store.collect(roots)
  proof lanes_outlast_collection(@running, roots, old @store, @store, @schedule, @alone)
  proof lanes_outlast_collection(@waiting.unordered(), roots, old @store, @store, @schedule, @alone)
}

fn add_roots(lanes: [Lane], edit roots: List<Diagram>) {
  claim (every lane in lanes { lane.is_among(roots) })
    and every root in old roots { roots.has(root) }

  for lane in lanes { lane.add_roots(edit roots) }
}

fn Lane.add_roots(self, edit roots: List<Diagram>) {
  claim @is_among(roots) and every root in old roots { roots.has(root) }

  roots.push(@set)
  for register in @registers {
    if register is some(held) { held.add_roots(edit roots) }
  }
}

// Joins the running lanes, or runs an instruction if there's just one. If it runs out of nodes, the
// lanes and the outcomes stay as they were.
fn Machine.advance(edit self) {
  claim if fails { @peak_jump_bound == old @peak_jump_bound }

  if @running.size > 1 {
    @running = [join(edit @store, @running, @schedule, @alone)]
    return
  }

  lane = @running[0]
  spec after = if lane.has_traced { next_state(@alone, @program, @store.traced) } else { @alone }
  effect = next_effect(edit @store, lane, @program, @schedule, @outcomes, @alone, proof_only(after))
  @apply(effect, proof_only(after))
  @gather()
}

fn join(edit store: Store, lanes: [Lane], schedule: Schedule, alone: ProofOnly<State>) -> Lane {
  proved require are_sound(lanes, store, schedule, alone)
    and every lane in lanes { lane.slot == lanes[0].slot }
  claim store.keeps_all(old store)
  claim if succeeds {
    result.is_sound(store, schedule, alone)
      and result.has_traced == (holders(lanes) > 0)
      and every lane in lanes { lane.jump_bound <= result.jump_bound }
  }

  spec is_in = any lane in lanes { lane.has_traced }
  set = store.union_of(lanes, lane => lane.set)
  var registers = List<Value?>()
  for register, first in lanes[0].registers {
    invariant store.keeps_all(old store) and store.holds(set) and store.traces(set) == is_in
    invariant registers.size == register and are_held(registers, store, is_in, alone)

    if lanes[1..].all(lane => lane.registers[register] == first) {
      prove every lane in lanes { lane.registers.get(register) is some(same) and same == first }
      registers.push(first)
      continue
    }

    registers.push(joined(edit store, lanes, register, set, schedule, alone))
  }

  var jump_bound: Size = 0
  for lane in lanes { jump_bound = max(jump_bound, lane.jump_bound) }
  Lane { slot: lanes[0].slot, set, registers, jump_bound, has_traced: proof_only(is_in) }
}

// Returns what a register holds in all of the lanes, whose union is `set`.
fn joined(
  edit store: Store,
  lanes: [Lane],
  register: Register,
  set: Diagram,
  schedule: Schedule,
  alone: ProofOnly<State>,
) -> Value {
  proved require are_sound(lanes, store, schedule, alone) and store.holds(set)
  proved require store.traces(set) == any lane in lanes { lane.has_traced }
  claim store.keeps_all(old store)
    and if succeeds { is_held(result, register, store, store.traces(set), alone) }

  spec number = number_in(alone, register)
  var pieces = List<Alternative>()
  for done, lane in lanes {
    invariant store.keeps_all(old store) and all_say(pieces, store, number else 0)
    invariant divide(pieces, store, any i in 0..done { lanes[i].has_traced })
    invariant every i in 0..done { not lanes[i].has_traced or number is not none }

    pieces.append(lane.value(register).within(edit store, lane.set))
  }

  value.of_pieces(edit store, pieces, set)
}

// The traced combination goes from `before` to `after`.
fn next_effect(
  edit store: Store,
  lane: Lane,
  program: Program,
  schedule: Schedule,
  outcomes: Map<Outcome, Diagram>,
  before: ProofOnly<State>,
  after: ProofOnly<State>,
) -> Effect {
  proved require schedule.is_of(program)
    and lane.is_sound(store, schedule, before)
    and are_outcomes(outcomes, store, before)
  proved require identical(
    after,
    if lane.has_traced { next_state(before, program, store.traced) } else { before },
  )
  claim store.keeps_all(old store)
  claim if succeeds {
    result.moves(lane, store, schedule, after)
      and are_additions(result.outcomes, lane.has_traced, store, after)
  }

  (set, address) = (lane.set, schedule.steps[lane.slot].address)
  line = program.lines[address]
  match program.code[address] {
    :set(to, from) => Effect {
      write: (to, lane.operand(edit store, from, before)),
      by_exit: [set, nothing],
    }
    :compute(operator, to, left, right) => {
      a = lane.operand(edit store, left, before)
      b = lane.operand(edit store, right, before)
      computed = pairing.compute(edit store, operator, a, b, set)
      endings: List<(Outcome, Diagram)> =
        computed.faults.map(((fault, when)) => (:faulted(fault, line), when))
      Effect {
        write: computed.value.map(answer => (to, answer)),
        by_exit: [computed.survivors, nothing],
        outcomes: extended(edit store, outcomes, endings, lane.has_traced, before, after),
      }
    }
    :jump(_) => Effect { by_exit: [set, nothing] }
    :branch(condition, _, _) => {
      taken = lane.operand(edit store, condition, before).where_true(edit store, set)
      Effect { by_exit: [taken, store.difference(set, taken)] }
    }
    :finish(kind, fields) => {
      values = lane.operands(edit store, fields, before)
      rows = pairing.rows(edit store, values, set)
      endings: List<(Outcome, Diagram)> = rows.map(row => (:returned(kind, row.numbers), row.when))
      Effect { outcomes: extended(edit store, outcomes, endings, lane.has_traced, before, after) }
    }
    :give_up => Effect {
      outcomes: extended(
        edit store,
        outcomes,
        [(:gave_up(line), set)],
        lane.has_traced,
        before,
        after,
      ),
    }
  }
}

fn Lane.operand(self, edit store: Store, operand: Operand, alone: ProofOnly<State>) -> Value {
  proved require are_held(@registers, store, @has_traced, alone)
  claim store.keeps_all(old store)
    and if succeeds { is_operand(result, operand, store, @has_traced, alone) }

  match operand {
    :number(number) => :same(number)
    :flag(flag) => value.of_flag(edit store, flag)
    :register(register) => @value(register)
  }
}

fn Lane.operands(
  self,
  edit store: Store,
  operands: [Operand],
  alone: ProofOnly<State>,
) -> List<Value> {
  proved require are_held(@registers, store, @has_traced, alone)
  claim store.keeps_all(old store)
  claim if succeeds {
    result.size == operands.size
      and every i, held in result { is_operand(held, operands[i], store, @has_traced, alone) }
  }

  var values = List<Value>()
  for done, operand in operands {
    invariant store.keeps_all(old store) and values.size == done
    invariant every i, held in values { is_operand(held, operands[i], store, @has_traced, alone) }

    values.push(@operand(edit store, operand, alone))
  }

  values
}

fn Lane.value(self, register: Register) -> read Value {
  @registers[register] else panic("a register that's live has a value")
}

// Returns each outcome, and what its set would be with these combinations added.
fn extended(
  edit store: Store,
  outcomes: Map<Outcome, Diagram>,
  take endings: List<(Outcome, Diagram)>,
  is_in: ProofOnly<Bool>,
  before: ProofOnly<State>,
  after: ProofOnly<State>,
) -> List<(Outcome, Diagram)> {
  proved require are_outcomes(outcomes, store, before) and are_endings(endings, is_in, store, after)
  proved require if is_in { before is :running(_, _) } else { identical(after, before) }
  claim store.keeps_all(old store) and if succeeds { are_additions(result, is_in, store, after) }

  for done in 0..endings.size {
    invariant store.keeps_all(old store) and endings.size == old endings.size
    invariant every i, (outcome, set) in endings {
      outcome == (old endings)[i].0
        and if i < done {
          is_outcome(outcome, set, store, after)
        } else {
          set == (old endings)[i].1
        }
    }

    edit ending = endings[done]
    ending.1 = store.union(outcomes.get(ending.0) else nothing, ending.1)
  }

  endings
}

fn Machine.apply(edit self, take effect: Effect, after: ProofOnly<State>) {
  proved require @running.size == 1 and effect.moves(@running[0], @store, @schedule, after)
  proved require are_additions(effect.outcomes, @running[0].has_traced, @store, after)
  proved require identical(
    after,
    if @running[0].has_traced { next_state(@alone, @program, @store.traced) } else { @alone },
  )

  @instructions_run += 1
  var lane = @running.remove(0)
  record(edit @outcomes, take effect.outcomes, @store, lane.has_traced, @alone, after)
  (@steps, @alone) = (proof_only(Steps { count: @steps.count + Int(lane.has_traced) }), after)
  if take effect.write is some((register, written)) { lane.registers[register] = written }

  exits = @schedule.steps[lane.slot].exits
  [first, second] = effect.by_exit
  for which, set in effect.by_exit {
    if set != nothing and exits[which].is_backward {
      @backward_jumps_run += 1
      @peak_jump_bound = max(@peak_jump_bound, lane.jump_bound + 1)
    }
  }

  if second == nothing {
    if first != nothing {
      send(
        edit @waiting,
        exits[0],
        first,
        take lane.registers,
        lane.jump_bound,
        @store,
        @schedule,
        after,
      )
    }
  } else {
    if first != nothing {
      send(
        edit @waiting,
        exits[0],
        first,
        lane.registers,
        lane.jump_bound,
        @store,
        @schedule,
        after,
      )
    }

    send(
      edit @waiting,
      exits[1],
      second,
      take lane.registers,
      lane.jump_bound,
      @store,
      @schedule,
      after,
    )
  }
}

fn record(
  edit outcomes: Map<Outcome, Diagram>,
  take additions: List<(Outcome, Diagram)>,
  store: Store,
  is_in: ProofOnly<Bool>,
  before: ProofOnly<State>,
  after: ProofOnly<State>,
) {
  proved require are_outcomes(outcomes, store, before)
    and are_additions(additions, is_in, store, after)
  proved require if is_in { before is :running(_, _) } else { identical(after, before) }
  claim are_outcomes(outcomes, store, after)

  for done, (outcome, set) in take additions {
    invariant every known, _ in old outcomes { outcomes.has(known) }
    invariant every i in 0..done { outcomes.has((old additions)[i].0) }
    invariant every known, theirs in outcomes {
      is_outcome(known, theirs, store, after)
        or (is_in and after.is_end(known) and every i in 0..done { (old additions)[i].0 != known })
    }

    outcomes[outcome] = set
  }
}

fn send(
  edit waiting: Heap<Lane>,
  exit: Exit,
  set: Diagram,
  take registers: List<Value?>,
  bound_before: Size,
  store: Store,
  schedule: Schedule,
  alone: ProofOnly<State>,
) {
  proved require are_sound(waiting.unordered(), store, schedule, alone)
  proved require can_go(exit.to, set, registers, store, schedule, alone)
  claim are_sound(waiting.unordered(), store, schedule, alone)
  claim holders(waiting.unordered()) == holders((old waiting).unordered()) + Int(store.traces(set))
  claim every taken: Int {
    if allow_for((old waiting).unordered(), taken)
        and (not store.traces(set) or taken <= bound_before + Int(exit.is_backward)) {
      allow_for(waiting.unordered(), taken)
    }
  }

  for register in exit.dying { registers[register] = none }

  jump_bound = bound_before + Int(exit.is_backward)
  waiting.push(
    Lane { slot: exit.to, set, registers, jump_bound, has_traced: proof_only(store.traces(set)) },
    is_earlier,
  )
}

// Starts all the lanes that are waiting at the earliest slot.
fn Machine.gather(edit self) {
  while @waiting.peek() is some(next) and (@running.is_empty() or next.slot == @running[0].slot) {
    invariant are_sound(@running, @store, @schedule, @alone)
      and are_sound(@waiting.unordered(), @store, @schedule, @alone)

    // Moving a lane neither loses the traced combination nor doubles it.
    invariant holders(@running) + holders(@waiting.unordered()) == Int(@alone is :running(_, _))

    @running.push(@waiting.pop(is_earlier) else panic("the heap has a lane"))
  }
}

fn is_earlier(a: Lane, b: Lane) -> Bool { a.slot < b.slot }
