import ./parser

fn plan_of(text: Str, max_jumps: Size = 100) -> Plan? {
  program = parser.parse(text)
  Plan.of(program, Schedule.of(program), max_jumps)
}

test "a program with a loop has no plan" {
  expect plan_of("top:\njump top") is none
  expect plan_of("flag a\ntop:\nset x 1\njump_if a top\nreturn ok") is none
}

test "a backward jump that makes no loop has to be within the limit" {
  text = "jump last\nfirst:\nreturn ok\nsecond:\njump first\nlast:\njump second"
  expect plan_of(text, max_jumps: 2) is not none
  expect plan_of(text, max_jumps: 1) is none
}

test "a program with too many flags has no plan" {
  count = each(max_flags, max_flags + 1)
  flags = List.filled_by(count, i => "flag f{i}\n").join("")
  expect (plan_of(flags + "return ok") is none) == (count > max_flags)
}

test "registers that aren't in use at the same time share a cell" {
  var text = "input unread\ninput t0\n"
  for i in 0..50 { text.add("add t{i + 1} t{i} 1\n") }
  plan = plan_of(text + "return ok t=t50") else panic("it has no loop")
  expect plan.cell_count == 3
  expect plan.input_cells == [none, 1]
}

test "a refusal and its comparison are parting, but a limit on a score isn't" {
  text = """
    input risk
    gt high risk 100
    jump_unless high held
    set risk 100
    held:
    gt high risk 90
    jump_unless high fine
    return refused
    fine:
    return ok risk=risk
    """
  plan = plan_of(text) else panic("it has no loop")
  expect plan.stages.filter(stage => stage.is_parting).map(stage => stage.line) == [6, 7]
}
