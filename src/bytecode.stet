// A program for a register machine whose instructions can also read feature flags.
import graph { Graph }
import ./arithmetic { Operator }

// Each of these is a position in one of a Program's lists.
pub type Flag = Size
pub type Register = Size
pub type Address = Size

pub type Operand = number(Int) | flag(Flag) | register(Register)

pub type Instruction =
  | set(to: Register, from: Operand)
  | compute(operator: Operator, to: Register, left: Operand, right: Operand)
  | jump(to: Address)
  | branch(condition: Operand, if_true: Address, if_false: Address)
  | finish(kind: Size, fields: List<Operand>)
  | give_up  // This has no text form. It's added to enforce the limit on backward jumps.

// The name that a `return` gives its outcome, and the names of the numbers that come with it.
pub data ReturnKind { name: Text, fields: List<Text> }

pub data Program {
  flags: List<Text> = [],
  registers: List<Text> = [],
  input_count: Size = 0,  // The inputs are the first registers.
  return_kinds: List<ReturnKind> = [],
  code: List<Instruction> = [],
  lines: List<Int> = [],  // Each instruction's line in the file.
}

pub fn Program.inputs(self) -> [Text] { @registers[..@input_count] }

// Has an edge from each instruction to those that can run right after it.
pub fn Program.flow(self) -> Graph {
  Graph.filled_by(@code.size, (edit edges, address) => {
    match @code[address] {
      :set(_, _) | :compute(_, _, _, _) => edges.add(address + 1)
      :jump(to) => edges.add(to)
      :branch(_, if_true, if_false) => edges.add_all([if_true, if_false])
      :finish(_, _) | :give_up => {}
    }
  })
}

pub fn Instruction.operands(self) -> List<Operand> {
  match self {
    :set(_, operand) | :branch(operand, _, _) => [operand]
    :compute(_, _, left, right) => [left, right]
    :jump(_) | :give_up => []
    :finish(_, fields) => fields
  }
}

pub fn Instruction.with_operands(self, replaced: fn(Operand) -> Operand) -> Instruction {
  match self {
    :set(to, from) => :set(to, replaced(from))
    :compute(operator, to, left, right) => :compute(operator, to, replaced(left), replaced(right))
    :branch(condition, if_true, if_false) => :branch(replaced(condition), if_true, if_false)
    :finish(kind, fields) => :finish(kind, fields.map(field => replaced(field)))
    :jump(_) | :give_up => self
  }
}

pub fn Instruction.destination(self) -> Register? {
  if self is :set(to, _) | :compute(_, to, _, _) { to } else { none }
}
