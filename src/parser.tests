const every_form = """
  flag strict  # A comment.
  input age

  top:
    set limit -3
    add limit limit strict
    jump_if age out
    jump_unless strict top
    jump top
  out:
    return done limit=limit version=2
  """

test "each form of instruction is read" {
  expect parse(every_form) == Program {
    flags: ["strict"],
    registers: ["age", "limit"],
    input_count: 1,
    return_kinds: [ReturnKind { name: "done", fields: ["limit", "version"] }],
    code: [
      :set(1, :number(-3)),
      :compute(:add, 1, :register(1), :flag(0)),
      :branch(:register(0), 5, 3),
      :branch(:flag(0), 4, 0),
      :jump(0),
      :finish(0, [:register(1), :number(2)]),
    ],
    lines: [5, 6, 7, 8, 9, 11],
  }
}

test "a byte-order mark and CR LF make no difference" {
  expect parse("\u{feff}" + every_form.replace("\n", "\r\n")) == parse(every_form)
}

test "a declaration can come after its use" {
  program = parse("set x strict\nreturn ok age=age\nflag strict\ninput age")
  expect program.code == [:set(1, :flag(0)), :finish(0, [:register(0)])]
}

fn refusal(text: Str) -> Text {
  _ = parse(text) catch mistake { return "{mistake.line}: {mistake.message}" }
  "accepted"
}

test "a bad declaration is refused" {
  expect refusal("flag a b") == "1: expected 'flag NAME'"
  expect refusal("flag 2fa") == "1: '2fa' isn't a name"
  expect refusal("flag a\ninput a") == "2: 'a' is declared twice"
  expect refusal("input a\nflag a") == "2: 'a' is declared twice"
  expect refusal("a:\na:") == "2: there's already a label 'a'"
  expect refusal(":") == "1: '' isn't a name"
}

test "a bad instruction is refused" {
  expect refusal("push 1") == "1: 'push' isn't an instruction"
  expect refusal("add x 1") == "1: expected 'add REGISTER VALUE VALUE'"
  expect refusal("jump_if 1") == "1: expected 'jump_if VALUE LABEL'"
  expect refusal("a: jump a") == "1: a label needs a line of its own"
  expect refusal("jump away") == "1: there's no label 'away'"
  expect refusal("flag a\nset a 1") == "2: 'a' is a flag, so it can't be changed"
  expect refusal("set x 9223372036854775808") == "1: '9223372036854775808' isn't a 64-bit integer"
}

test "a bad return is refused" {
  expect refusal("return ok 1") == "1: expected NAME=VALUE, but found '1'"
  expect refusal("return ok a=") == "1: '' isn't a name"
  expect refusal("return ok a=1 a=2") == "1: a field is given twice"
  expect refusal("return ok a=1 b=2\nreturn ok b=2 a=1")
    == "2: each return of 'ok' needs the same fields, in the same order"
}

test "a program can't run off its end" {
  expect refusal(each("", "set x 1")) == "1: a program has to end with 'return' or 'jump'"
  expect refusal("top:\njump_if 1 top") == "2: a program has to end with 'return' or 'jump'"
  expect refusal("jump end\nend:") == "2: no instruction follows this label"
}

test "a register has to be set on every path to where it's read" {
  expect refusal("flag strict\nreturn ok a=strcit") == "2: 'strcit' may be read before it's set"
  expect refusal("add x x 1\nreturn ok") == "1: 'x' may be read before it's set"
  expect refusal("flag a\njump_if a end\nset x 1\nadd y x 1\nend:\nreturn ok x=x")
    == "6: 'x' may be read before it's set"
}
