// Runs a program under one combination of flags, in the plain way. This defines what the bytecode
// means, and the tests hold both the one-pass machine and the general one to it.
import ./arithmetic { Fault }
import ./bytecode { Operand, Program }
import ./combination { Combination }
import ./outcome { Outcome }

pub fn run(program: Program, inputs: [Int], flags: [Bool], max_jumps: Size) -> Outcome {
  require inputs.size == program.input_count, flags.size == program.flags.size
  claim result is :gave_up(_) or ends_in(result, program, inputs, Combination { flags })

  var registers: List<Int?> = List.filled_by(program.registers.size, i => inputs.get(i))
  var address = 0, jumps = 0
  spec var steps = Steps { count: 0 }
  loop {
    invariant steps.count >= 0
      and state_after(steps.count, program, inputs, Combination { flags }) is :running(at, held)
      and at == address
      and held == registers

    spec steps = Steps { count: steps.count + 1 }
    spec after = state_after(steps.count, program, inputs, Combination { flags })
    line = program.lines[address]
    var next = address + 1
    match program.code[address] {
      :set(to, from) => registers[to] = value_of(from, registers, flags)
      :compute(operator, to, left, right) => match operator.apply(
        value_of(left, registers, flags),
        value_of(right, registers, flags),
      ) {
        :number(n) => registers[to] = n
        :fault(fault) => return :faulted(fault, line)
      }
      :jump(to) => next = to
      :branch(condition, if_true, if_false) => next = if value_of(condition, registers, flags)
          != 0 {
        if_true
      } else {
        if_false
      }
      :finish(kind, fields) =>
        return :returned(kind, fields.map(field => value_of(field, registers, flags)))
      :give_up => return :gave_up(line)
    }

    if next <= address {
      if jumps == max_jumps { return :gave_up(line) }
      jumps += 1
    }

    address = next
  }
}

fn value_of(operand: Operand, registers: [Int?], flags: [Bool]) -> Int {
  match operand {
    :number(n) => n
    :flag(flag) => Int(flags[flag])
    :register(register) => registers[register] else panic("the parser refuses an unset read")
  }
}

// The rest says the same for claims, with no limit on backward jumps.
pub spec type State =
  | running(address: Int, registers: List<Int?>)
  | returned(kind: Int, fields: List<Int>)
  | faulted(fault: Fault, line: Int)
  | gave_up(line: Int)
  | ruled_out  // It's never started.

pub spec data Steps { count: Int }

// Run alone, the combination comes to this outcome.
pub spec fn ends_in(outcome: Outcome, program: Program, inputs: [Int], c: Combination) -> Bool {
  any steps: Steps { state_after(steps.count, program, inputs, c).is_end(outcome) }
}

// It gets there with no more than this many backward jumps.
pub spec fn ends_within(
  limit: Int,
  outcome: Outcome,
  program: Program,
  inputs: [Int],
  c: Combination,
) -> Bool {
  any steps: Steps {
    state_after(steps.count, program, inputs, c).is_end(outcome)
      and jumps_after(steps.count, program, inputs, c) <= limit
  }
}

pub spec fn jumps_after(steps: Int, program: Program, inputs: [Int], c: Combination) -> Int {
  decreases steps

  if steps <= 0 { return 0 }
  is_backward = state_after(steps - 1, program, inputs, c) is :running(from, _)
    and state_after(steps, program, inputs, c) is :running(to, _)
    and to <= from
  jumps_after(steps - 1, program, inputs, c) + Int(is_backward)
}

// So a claim that it ends in an outcome leaves no choice of which.
pub proof fn ends_once(a: Outcome, b: Outcome, program: Program, inputs: [Int], c: Combination) {
  require ends_in(a, program, inputs, c), ends_in(b, program, inputs, c)
  claim a == b

  prove every few: Steps {
    every many: Steps {
      if few.count <= many.count
          and state_after(few.count, program, inputs, c) is not :running(_, _) {
        identical(
          state_after(many.count, program, inputs, c),
          state_after(few.count, program, inputs, c),
        )
      }
    }
  } by {
    // By induction on the steps between them.
    stays_ended(few.count, many.count, program, inputs, c)
  }
}

proof fn stays_ended(few: Int, many: Int, program: Program, inputs: [Int], c: Combination) {
  require few <= many, state_after(few, program, inputs, c) is not :running(_, _)
  claim identical(state_after(many, program, inputs, c), state_after(few, program, inputs, c))
  decreases many - few

  if few < many { stays_ended(few, many - 1, program, inputs, c) }
}

pub spec fn State.is_end(self, outcome: Outcome) -> Bool {
  match outcome {
    :returned(kind, fields) =>
      self is :returned(index, numbers) and index == kind and numbers == fields
    :faulted(fault, line) => self is :faulted(kind, at) and kind == fault and at == line
    :gave_up(line) => self is :gave_up(at) and at == line
  }
}

// Once it has ended, it stays as it is.
pub spec fn state_after(steps: Int, program: Program, inputs: [Int], c: Combination) -> State {
  decreases steps
  claim result is not :ruled_out

  if steps <= 0 {
    return :running(0, range_list(0, program.registers.size).map(i => inputs.get(i)))
  }

  next_state(state_after(steps - 1, program, inputs, c), program, c)
}

pub spec fn next_state(state: State, program: Program, c: Combination) -> State {
  :running(address, registers) = state else return state
  instruction = program.code.get(address) else return state
  line = program.lines.get(address) else 0
  match instruction {
    :set(to, from) => :running(address + 1, written(registers, to, number_of(from, registers, c)))
    :compute(operator, to, left, right) => match operator.apply(
      number_of(left, registers, c),
      number_of(right, registers, c),
    ) {
      :number(number) => :running(address + 1, written(registers, to, number))
      :fault(fault) => :faulted(fault, line)
    }
    :jump(to) => :running(to, registers)
    :branch(condition, if_true, if_false) =>
      :running(if number_of(condition, registers, c) != 0 { if_true } else { if_false }, registers)
    :finish(kind, fields) => :returned(kind, fields.map(field => number_of(field, registers, c)))
    :give_up => :gave_up(line)
  }
}

pub spec fn number_of(operand: Operand, registers: [Int?], c: Combination) -> Int {
  claim -(1 << 63) <= result < 1 << 63

  match operand {
    :number(number) => number
    :flag(flag) => Int(c.is_on(flag))
    :register(register) => if registers.get(register) is some(some(number))
        and -(1 << 63) <= number < 1 << 63 {
      number
    } else {
      0
    }
  }
}

spec fn written(registers: [Int?], to: Int, number: Int) -> [Int?] {
  range_list(0, max(registers.size, to + 1))
    .map(i => if i == to { some(number) } else { registers.get(i) else none })
}
