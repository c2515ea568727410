import ./parser

// Lists each death as "line>line register".
fn deaths(text: Str) -> List<Text> {
  program = parser.parse(text)
  var found = List<Text>()
  for (from, to), registers in analyze(program).dying {
    for register in registers {
      found.push("{program.lines[from]}>{program.lines[to]} {program.registers[register]}")
    }
  }

  found.sorted()
}

test "a register dies at its last read, or at once if it's never read" {
  expect deaths("set x 1\nset unused 2\nadd y x x\nreturn ok y=y") == ["2>3 unused", "3>4 x"]
}

test "a register can die on one side of a branch" {
  expect deaths("set x 1\njump_if x end\nreturn early\nend:\nreturn late x=x") == ["2>3 x"]
}

test "a register that a loop reads lives until the loop ends" {
  text = """
    set step 2
    set left 6
    top:
    sub left left step
    jump_if left top
    return ok
    """
  expect deaths(text) == ["5>6 left", "5>6 step"]
}

test "an input that's overwritten first is never read" {
  program = parser.parse("input a\ninput b\nset a b\nreturn ok a=a")
  expect analyze(program).unread_inputs == [0]
}
