// Runs a program under all combinations of its flags together.
import ./bytecode { Operand, Program, Register }
import ./diagrams { Budget, Diagram, Store, everything, nothing }
import ./outcome { Outcome }
import ./pairing
import ./schedule { Exit, Schedule, Slot }
import ./value { Alternative, Value }

// Each combination is in just one of these sets. Some are unfinished only if the budget ran out.
pub data Exploration {
  store: Store,
  outcomes: Map<Outcome, Diagram>,
  unfinished: List<Diagram>,
  instructions_run: Size,
}

// Some combinations that are at the same step. A register that isn't live holds none.
type Lane { slot: Slot, set: Diagram, registers: List<Value?> }

type Machine {
  program: read Program,
  schedule: read Schedule,
  store: Store,
  running: List<Lane> = [],  // All the lanes at the earliest slot.
  waiting: Heap<Lane> = Heap(),
  outcomes: Map<Outcome, Diagram> = Map(),
  instructions_run: Size = 0,
  backward_jumps: Size = 0,
}

// What an instruction does to a lane. Working it out can run out of nodes, but applying it can't.
type Effect {
  write: (Register, Value)? = none,
  by_exit: [Diagram; 2] = [nothing, nothing],
  // The outcomes that it adds combinations to, each with its whole new set.
  outcomes: List<(Outcome, Diagram)> = [],
}

// Returns none if there are more than `max_jumps` backward jumps in all. A jump that many
// combinations take together counts once.
pub fn explore(
  program: Program,
  schedule: Schedule,
  inputs: [Int],
  budget: Budget,
  max_jumps: Size?,
) -> Exploration? {
  require inputs.size == program.input_count

  // A flag that's used later is tested sooner, so that bringing it in puts one node on top of a
  // diagram and doesn't rebuild the rest.
  store = Store.new(schedule.flags_by_first_use, budget)
  var machine = Machine { program, schedule, store }
  var registers: List<Value?> = List.filled(program.registers.size, none)
  for register, number in inputs { registers[register] = :same(number) }
  machine.send(schedule.entry, everything, registers)
  machine.gather()

  while not machine.running.is_empty() {
    machine.advance_within_budget() catch _ { break }
    if max_jumps is some(limit) and machine.backward_jumps > limit { return none }
  }

  unfinished =
    machine.running.map(lane => lane.set) + machine.waiting.unordered().map(lane => lane.set)
  Exploration {
    store: take machine.store,
    outcomes: take machine.outcomes,
    unfinished,
    instructions_run: machine.instructions_run,
  }
}

// Only fails if there's no room even without the nodes that earlier steps left behind.
fn Machine.advance_within_budget(edit self) {
  if @store.is_due_for_collection() { @collect() }
  @advance() catch _ {
    @collect()
    @advance()
  }
}

fn Machine.collect(edit self) {
  var roots = @outcomes.values()
  for lane in @running { lane.add_roots(edit roots) }
  for lane in @waiting.unordered() { lane.add_roots(edit roots) }
  @store.collect(roots)
}

fn Lane.add_roots(self, edit roots: List<Diagram>) {
  roots.push(@set)
  for register in @registers {
    if register is some(held) { held.add_roots(edit roots) }
  }
}

// Joins the running lanes, or runs an instruction if there's just one. If it runs out of nodes, the
// lanes and the outcomes stay as they were.
fn Machine.advance(edit self) {
  if @running.size > 1 {
    @running = [join(edit @store, @running)]
    return
  }

  effect = @next_effect()
  @apply(effect)
  @gather()
}

fn join(edit store: Store, lanes: [Lane]) -> Lane {
  set = store.union_of(lanes, lane => lane.set)
  var registers = List<Value?>()
  for register, first in lanes[0].registers {
    if lanes[1..].all(lane => lane.registers[register] == first) {
      registers.push(first)
      continue
    }

    var pieces = List<Alternative>()
    for lane in lanes {
      pieces.append(lane.value(register).within(edit store, lane.set))
    }

    registers.push(value.of_pieces(edit store, pieces, set))
  }

  Lane { slot: lanes[0].slot, set, registers }
}

fn Machine.next_effect(edit self) -> Effect {
  set = @running[0].set
  address = @schedule.steps[@running[0].slot].address
  line = @program.lines[address]
  match @program.code[address] {
    :set(to, from) => Effect { write: (to, @value(from)), by_exit: [set, nothing] }
    :compute(operator, to, left, right) => {
      (a, b) = (@value(left), @value(right))
      computed = pairing.compute(edit @store, operator, a, b, set)
      Effect {
        write: computed.value.map(answer => (to, answer)),
        by_exit: [computed.survivors, nothing],
        outcomes: computed.faults.map(((fault, when)) => @extended(:faulted(fault, line), when)),
      }
    }
    :jump(_) => Effect { by_exit: [set, nothing] }
    :branch(condition, _, _) => {
      taken = @value(condition).where_true(edit @store, set)
      Effect { by_exit: [taken, @store.difference(set, taken)] }
    }
    :finish(verdict, fields) => {
      values = fields.map(field => @value(field))
      rows = pairing.rows(edit @store, values, set)
      Effect { outcomes: rows.map(row => @extended(:returned(verdict, row.numbers), row.when)) }
    }
    :give_up => Effect { outcomes: [@extended(:gave_up(line), set)] }
  }
}

fn Machine.value(edit self, operand: Operand) -> Value {
  match operand {
    :number(number) => :same(number)
    :flag(flag) => value.of_flag(edit @store, flag)
    :register(register) => @running[0].value(register)
  }
}

fn Lane.value(self, register: Register) -> read Value {
  @registers[register] else panic("a register that's live has a value")
}

// Returns the outcome, and what its set would be with these combinations added.
fn Machine.extended(edit self, take outcome: Outcome, set: Diagram) -> (Outcome, Diagram) {
  whole = @store.union(@outcomes.get(outcome) else nothing, set)
  (outcome, whole)
}

fn Machine.apply(edit self, take effect: Effect) {
  @instructions_run += 1
  for (outcome, set) in take effect.outcomes { @outcomes[outcome] = set }

  var lane = @running.remove(0)
  if take effect.write is some((register, written)) { lane.registers[register] = written }

  exits = @schedule.steps[lane.slot].exits
  [first, second] = effect.by_exit
  if second == nothing {
    if first != nothing { @send(exits[0], first, take lane.registers) }
  } else {
    if first != nothing { @send(exits[0], first, lane.registers) }
    @send(exits[1], second, take lane.registers)
  }
}

fn Machine.send(edit self, exit: Exit, set: Diagram, take registers: List<Value?>) {
  if exit.is_backward { @backward_jumps += 1 }
  for register in exit.dying { registers[register] = none }
  @waiting.push(Lane { slot: exit.to, set, registers }, is_earlier)
}

// Starts all the lanes that are waiting at the earliest slot.
fn Machine.gather(edit self) {
  while @waiting.peek() is some(next) and (@running.is_empty() or next.slot == @running[0].slot) {
    @running.push(@waiting.pop(is_earlier) else panic("the heap has a lane"))
  }
}

fn is_earlier(a: Lane, b: Lane) -> Bool { a.slot < b.slot }
