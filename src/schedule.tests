import ./parser

fn lines_in_order(text: Str) -> List<Int> {
  program = parser.parse(text)
  Schedule.of(program).steps.map(step => program.lines[step.address])
}

test "a block that's out of line comes before the place where it rejoins" {
  text = """
    jump_if 1 rare
    back:
    return ok
    rare:
    jump back
    return unreachable
    """
  expect lines_in_order(text) == [1, 5, 3]
}

test "a whole loop comes before what follows it, and ends where it's entered" {
  text = """
    jump check
    done:
    return ok
    body:
    set x 1
    check:
    jump_if 1 body
    jump done
    """
  expect lines_in_order(text) == [1, 7, 5, 7, 8, 3]
}

test "an inner loop is finished before the outer one goes on" {
  text = """
    outer:
    set x 1
    inner:
    jump_if 1 inner
    jump_if 1 outer
    return ok
    """
  expect lines_in_order(text) == [2, 4, 4, 5, 2, 6]
  expect Schedule.of(parser.parse(text)).steps.map(step => step.exits.map(exit => exit.to))
    == [[1], [2, 3], [2, 3], [4, 5], [1], []]
}

test "the shorter side of a branch runs first" {
  text = """
    {each("jump_if", "jump_unless")} 1 early
    set x 1
    return late
    early:
    return early
    """
  expect lines_in_order(text) == [1, 5, 2, 3]
}

test "flags are listed as they're first used" {
  program = parser.parse("flag a\nflag b\nflag c\nadd x c b\nreturn ok c=c")
  expect Schedule.of(program).flags_by_first_use == [2, 1, 0]
}

test "a schedule doesn't pass for that of a program whose branch goes the other way" {
  program = parser.parse("flag f\njump_if f yes\nreturn no\nyes:\nreturn yes")
  other = parser.parse("flag f\njump_unless f yes\nreturn no\nyes:\nreturn yes")
  expect Schedule.of(program).is_of(program) and not Schedule.of(program).is_of(other)
}
