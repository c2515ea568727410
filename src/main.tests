// These tests run the real main on a simulated machine.
import server/scenarios { CommandResult, run_command, start_command }

const signup = """
  flag strict
  flag lenient
  flag banner
  input age
    set minimum 16
    jump_unless strict check
    set minimum 18
  check:
    ge allowed age minimum
    either allowed allowed lenient
    jump_if allowed accept
    return refused minimum=minimum
  accept:
    return accepted
  """

fn with_tool(scene: fn()) {
  files = [
    ("signup", signup),
    ("people", "teen age=17\nadult age=30\n"),
    ("spin", "flag stuck\ntop:\njump_if stuck top\nreturn ok\n"),
    ("broken", "flag a\npush a\n"),
  ]
  scenarios.run(main, autostart: false, files: files.map(x => (x.0, x.1.bytes)), scene)
}

fn printed(text: Str) -> CommandResult { CommandResult { stdout: "{text}\n" } }

fn refused(message: Str) -> CommandResult {
  CommandResult { exit_code: 2, stderr: "allflags: {message}\n" }
}

test "--alone runs one combination on each sample" with scenarios {
  with_tool(() => {
    expect run_command("signup people --alone strict,banner")
      == printed("teen: refused minimum=18\nadult: accepted")
    expect run_command("signup people --alone -") == printed("teen: accepted\nadult: accepted")
    expect run_command("spin --alone stuck")
      == printed("main: fault: too many backward jumps at line 3")
  })
}

test "bad input is refused, with the place and the reason" with scenarios {
  with_tool(() => {
    expect run_command("missing --alone -") == refused("missing: no such file or folder")
    expect run_command("broken --alone -") == refused("broken:2: 'push' isn't an instruction")
    expect run_command("signup spin --alone -")
      == refused("spin:1: expected NAME=VALUE, but found 'stuck'")
    expect run_command("signup --alone -")
      == refused("the program has inputs, so it needs a file of samples")
    expect run_command("spin --alone strict") == refused("the program has no flag 'strict'")
  })
}

test "a reader that goes away ends the tool with 141" with scenarios {
  with_tool(() => {
    process = start_command("signup people --alone -")
    process.close_output()
    expect process.wait_for_exit(1m) == 141
  })
}
