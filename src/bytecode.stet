// A program for a register machine whose instructions can also read feature flags.
import ./arithmetic { Operator }

// Each of these is a position in one of a Program's lists.
pub type Flag = Size
pub type Register = Size
pub type Address = Size

pub type Operand = number(Int) | flag(Flag) | register(Register)

pub type Instruction =
  | set(to: Register, from: Operand)
  | compute(operator: Operator, to: Register, left: Operand, right: Operand)
  | jump(to: Address)
  | branch(condition: Operand, if_true: Address, if_false: Address)
  | finish(verdict: Size, fields: List<Operand>)

// The name that a `return` gives its outcome, and the names of the numbers that come with it.
pub data Verdict { name: Text, fields: List<Text> }

pub data Program {
  flags: List<Text> = [],
  registers: List<Text> = [],
  input_count: Size = 0,  // The inputs are the first registers.
  verdicts: List<Verdict> = [],
  code: List<Instruction> = [],
  lines: List<Int> = [],  // Each instruction's line in the file.
}

pub fn Program.inputs(self) -> [Text] { @registers[..@input_count] }
