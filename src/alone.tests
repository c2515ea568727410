import ./parser

fn outcome_of(text: Str, inputs: [Int], flags: [Bool], max_jumps: Size = 100) -> Text {
  program = parser.parse(text)
  run(program, inputs, flags, max_jumps).describe(program)
}

test "a flag is 1 if it's on, and 0 if it's off" {
  text = "flag a\nflag b\nreturn seen a=a b=b"
  expect outcome_of(text, [], [true, false]) == "seen a=1 b=0"
}

test "a fault names its line" {
  text = "input n\ndiv share 100 n\nreturn ok share=share"
  expect outcome_of(text, [8], []) == "ok share=12"
  expect outcome_of(text, [0], []) == "fault: division by zero at line 2"
}

const factorial = """
  input n
  set product 1
  top:
  mul product product n
  sub n n 1
  jump_if n top
  return ok product=product
  """

test "a loop runs until it ends, overflows or passes the limit" {
  expect outcome_of(factorial, [5], [], max_jumps: 4) == "ok product=120"
  expect outcome_of(factorial, [5], [], max_jumps: 3) == "fault: too many backward jumps at line 6"
  expect outcome_of(factorial, [21], []) == "fault: overflow at line 4"
}

test "a jump to itself is a backward jump" {
  expect outcome_of("spin:\njump spin", [], []) == "fault: too many backward jumps at line 2"
}
