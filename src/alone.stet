// Runs a program under one combination of flags, in the plain way. This defines what the bytecode
// means, and the tests hold the fast machine to it.
import ./bytecode { Operand, Program }
import ./outcome { Outcome }

pub fn run(program: Program, inputs: [Int], flags: [Bool], max_jumps: Size) -> Outcome {
  require inputs.size == program.input_count, flags.size == program.flags.size

  var registers: List<Int?> = List.filled_by(program.registers.size, i => inputs.get(i))
  var address = 0, jumps = 0
  loop {
    line = program.lines[address]
    var next = address + 1
    match program.code[address] {
      :set(to, from) => registers[to] = value_of(from, registers, flags)
      :compute(operator, to, left, right) => match operator.apply(
        value_of(left, registers, flags),
        value_of(right, registers, flags),
      ) {
        :number(n) => registers[to] = n
        :fault(fault) => return :faulted(fault, line)
      }
      :jump(to) => next = to
      :branch(condition, if_true, if_false) => next = if value_of(condition, registers, flags)
          != 0 {
        if_true
      } else {
        if_false
      }
      :finish(verdict, fields) =>
        return :returned(verdict, fields.map(field => value_of(field, registers, flags)))
      :give_up => return :gave_up(line)
    }

    if next <= address {
      if jumps == max_jumps { return :gave_up(line) }
      jumps += 1
    }

    address = next
  }
}

fn value_of(operand: Operand, registers: [Int?], flags: [Bool]) -> Int {
  match operand {
    :number(n) => n
    :flag(flag) => Int(flags[flag])
    :register(register) => registers[register] else panic("the parser refuses an unset read")
  }
}
