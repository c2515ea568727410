// Reads bytecode from its text, which README.md describes.
import ./arithmetic { Operator }
import ./bytecode { Address, Flag, Instruction, Operand, Program, Register, ReturnKind }
import ./liveness
import ./source { Line, Mistake, quoted }

type Parser {
  program: Program = Program {},
  flags: Map<Text, Flag> = Map(),
  registers: Map<Text, Register> = Map(),
  labels: Map<Text, Address> = Map(),
  return_kinds: Map<Text, Size> = Map(),
}

pub fn parse(text: Str) -> Program {
  var parser = Parser {}, instructions = List<Line>(), unplaced_label: Int? = none

  // Names come first, since an instruction may use one that's declared below it.
  for line in source.lines(text) {
    match line.words {
      ["flag", name] => parser.declare_flag(line, name)
      ["input", name] => parser.declare_input(line, name)
      ["flag" | "input", ..] => fail line.mistake("expected '{line.words[0]} NAME'")
      [word] if word.strip_suffix(":") is some(name) => {
        parser.declare_label(line, name, instructions.size)
        unplaced_label = line.number
      }
      else => {
        instructions.push(line)
        unplaced_label = none
      }
    }
  }

  for line in instructions {
    instruction = parser.instruction(line)
    parser.program.code.push(instruction)
    parser.program.lines.push(line.number)
  }

  if unplaced_label is some(line) {
    fail Mistake { line, message: "no instruction follows this label" }
  }

  if parser.program.code.last() is not some(:jump(_) | :finish(_, _)) {
    line = parser.program.lines.last() else 1
    fail Mistake { line, message: "a program has to end with 'return' or 'jump'" }
  }

  refuse_unset_reads(parser.program)
  take parser.program
}

fn refuse_unset_reads(program: Program) {
  if liveness.analyze(program).unset_read is some((address, register)) {
    message = "{quoted(program.registers[register])} may be read before it's set"
    fail Mistake { line: program.lines[address], message }
  }
}

fn Parser.declare_flag(edit self, line: Line, word: Str) {
  name = @new_name(line, word)
  @flags[name] = @program.flags.size
  @program.flags.push(name)
}

fn Parser.declare_input(edit self, line: Line, word: Str) {
  _ = @register(line, @new_name(line, word))
  @program.input_count += 1
}

fn Parser.new_name(self, line: Line, word: Str) -> Text {
  if @flags.has(word) or @registers.has(word) {
    fail line.mistake("{quoted(word)} is declared twice")
  }

  line.name(word)
}

fn Parser.declare_label(edit self, line: Line, word: Str, address: Address) {
  if @labels.has(word) { fail line.mistake("there's already a label {quoted(word)}") }
  @labels[line.name(word)] = address
}

fn Parser.instruction(edit self, line: Line) -> Instruction {
  next = @program.code.size + 1
  match line.words {
    ["set", to, from] => :set(@register(line, to), @operand(line, from))
    ["jump", to] => :jump(@label(line, to))
    ["jump_if", condition, to] => :branch(@operand(line, condition), @label(line, to), next)
    ["jump_unless", condition, to] => :branch(@operand(line, condition), next, @label(line, to))
    ["return", name, ..] => @finish(line, name, line.words[2..])
    [name, to, left, right] if Operator.from_name(name) is some(operator) =>
      :compute(operator, @register(line, to), @operand(line, left), @operand(line, right))
    else => fail line.mistake(expected_form(line.words[0]))
  }
}

fn expected_form(word: Str) -> Text {
  match word {
    "set" => "expected 'set REGISTER VALUE'"
    "jump" => "expected 'jump LABEL'"
    "jump_if" | "jump_unless" => "expected '{word} VALUE LABEL'"
    "return" => "expected 'return OUTCOME'"
    _ if Operator.from_name(word) is not none => "expected '{word} REGISTER VALUE VALUE'"
    _ if word.ends_with(":") => "a label needs a line of its own"
    else => "{quoted(word)} isn't an instruction"
  }
}

fn Parser.finish(edit self, line: Line, name: Str, words: [Str]) -> Instruction {
  var kind = ReturnKind { name: line.name(name), fields: [] }, operands = List<Operand>()
  for word in words {
    (field, value) = line.assignment(word)
    kind.fields.push(field)
    operands.push(@operand(line, value))
  }

  if Set.of(kind.fields).size < words.size { fail line.mistake("a field is given twice") }

  // If the fields could come in another order, one outcome would be listed as two.
  index = @return_kinds.get_or_insert(name, @program.return_kinds.size)
  if index == @program.return_kinds.size { @program.return_kinds.push(kind) }
  if @program.return_kinds[index] != kind {
    fail line.mistake("each return of {quoted(name)} needs the same fields, in the same order")
  }

  :finish(index, operands)
}

fn Parser.operand(edit self, line: Line, word: Str) -> Operand {
  if @flags.get(word) is some(flag) { return :flag(flag) }
  if word.get(0) is some('0'..='9' | '-' | '+') { return :number(line.integer(word)) }
  :register(@register(line, word))
}

fn Parser.register(edit self, line: Line, word: Str) -> Register {
  if @flags.has(word) {
    fail line.mistake("{quoted(word)} is a flag, so it can't be changed")
  }

  register = @registers.get_or_insert(line.name(word), @program.registers.size)
  if register == @program.registers.size { @program.registers.push(word) }
  register
}

fn Parser.label(self, line: Line, word: Str) -> Address {
  @labels.get(word) else fail line.mistake("there's no label {quoted(word)}")
}
