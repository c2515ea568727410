// These tests run the real main on a simulated machine. Those of --rollout are in
// main_rollout.tests, and those of --brief in main_brief.tests.
import random
import server/scenarios { CommandResult, run_command, start_command, write_file }

const signup = """
  flag strict
  flag lenient
  flag banner
  input age
    set minimum 16
    jump_unless strict check
    set minimum 18
  check:
    ge allowed age minimum
    either allowed allowed lenient
    jump_if allowed accept
    return refused minimum=minimum
  accept:
    return accepted
  """

// `a` and `b` are equally simple examples of `yes`, and each gets there by a backward jump.
const tied = """
  flag route
  flag a
  flag b
    jump start
  yes:
    return yes
  start:
    jump_if route other
    jump_if a yes
    jump_if b yes
    return no
  other:
    add x b a
    add x x 1
    add x x 1
    return other x=x
  """

const risky = "flag a\ninput risk\nboth x a risk\njump_if x shut\nreturn ok\nshut:\nreturn locked\n"

const quotas = """
  flag unused
  flag per_device
  flag per_seat
  flag doubled
  input quota
  input seats
    jump_unless doubled seat
    mul quota quota 2
  seat:
    jump_unless per_seat device
    div quota quota seats
  device:
    jump_unless per_device done
    rem quota quota seats
  done:
    return granted quota=quota
  """

// A sample with no risk takes no nodes.
pub const risk_first = """
  flag a
  input risk
  jump_unless risk fine
  jump_if a shut
  fine:
  return ok
  shut:
  return locked
  """

pub const risks = "calm risk=0\nrisky risk=1\nusual risk=0\n"

// Only two of its flags matter.
fn clashing(flag_count: Size) -> Text {
  List.filled_by(flag_count, i => "flag f{i}\n").join("")
    + "both t f{flag_count - 1} f1\njump_if t clash\nreturn ok\nclash:\nreturn clash\n"
}

pub fn with_tool(scene: fn()) {
  files = [
    ("signup", signup),
    ("tied", tied),
    ("people", "teen age=17\nadult age=30\n"),
    ("spin", "flag stuck\ntop:\njump_if stuck top\nreturn ok\n"),
    ("plain", "return ok"),
    ("gated", "flag a\nflag b\njump_unless a end\nreturn on b=b\nend:\nreturn ok"),
    ("broken", "flag a\npush a\n"),
  ]
  scenarios.run(main, autostart: false, files: files.map(x => (x.0, x.1.bytes)), scene)
}

pub fn run_rollout(arguments: Str, rollout_text: Str) -> CommandResult {
  write_file("rollout.txt", rollout_text)
  run_command("{arguments} --rollout rollout.txt")
}

pub fn printed(text: Str) -> CommandResult { CommandResult { stdout: "{text}\n" } }

pub fn exits(exit_code: u8, text: Str) -> CommandResult {
  CommandResult { ..printed(text), exit_code }
}

pub fn refused(message: Str) -> CommandResult {
  CommandResult { exit_code: 2, stderr: "allflags: {message}\n" }
}

fn stray_cr(place: Str) -> CommandResult { refused("{place}: a CR has to be followed by an LF") }

fn expect_repeat_refused(arguments: Str, option: Str) {
  answer = run_command(arguments)
  expect answer.exit_code == 2 and answer.stdout == ""
  expect answer.stderr.contains("{option} was given twice")
}

// Reports

test "each outcome has its count and its simplest example" with scenarios {
  with_tool(() => {
    expect run_command("signup people") == printed("""
      teen: 2 outcomes in 8 combinations
        count  outcome             example
            6  accepted            -
            2  refused minimum=18  strict

      adult: 1 outcome in 8 combinations
        count  outcome   example
            8  accepted  -
      """)
  })
}

test "division rounds toward 0, and a fault is an outcome for each line" with scenarios {
  with_tool(() => {
    write_file("program", quotas)
    write_file(
      "samples",
      """
        debt quota=-7 seats=2
        empty quota=10 seats=0
        huge quota=4611686018427387904 seats=3
        """,
    )
    expect run_command("program samples") == printed("""
      debt: 5 outcomes in 16 combinations
        count  outcome            example
            6  granted quota=-1   per_device
            4  granted quota=-7   -
            2  granted quota=-14  doubled
            2  granted quota=-3   per_seat
            2  granted quota=0    per_device,doubled

      empty: 4 outcomes in 16 combinations
        count  outcome                             example
            8  fault: division by zero at line 11  per_seat
            4  fault: division by zero at line 14  per_device
            2  granted quota=10                    -
            2  granted quota=20                    doubled

      huge: 4 outcomes in 16 combinations
        count  outcome                            example
            8  fault: overflow at line 8          doubled
            4  granted quota=1                    per_device
            2  granted quota=1537228672809129301  per_seat
            2  granted quota=4611686018427387904  -
      """)
  })
}

test "counts are exact with the most flags that a pass takes, and beyond 64 bits" with scenarios {
  with_tool(() => {
    write_file("program", clashing(58))
    expect run_command("program") == printed("""
      main: 2 outcomes in 288,230,376,151,711,744 combinations
                          count  outcome  example
        216,172,782,113,783,808  ok       -
         72,057,594,037,927,936  clash    f1,f57
      """)

    write_file("program", clashing(70))
    expect run_command("program") == printed("""
      main: 2 outcomes in 1,180,591,620,717,411,303,424 combinations
                              count  outcome  example
        885,443,715,538,058,477,568  ok       -
        295,147,905,179,352,825,856  clash    f1,f69
      """)
  })
}

test "--demo needs no files" with scenarios {
  with_tool(() => {
    expect run_command("--demo").stdout
      .starts_with("employee: 9 outcomes in 1,048,576 combinations")
    expect run_command("--demo --alone invite_only,raise_minimum_age,retire_passwords,retire_sms")
      == printed("""
        employee: refused_uninvited
        teenager: refused_too_young minimum_age=16
        traveler: refused_too_few_factors
        """)

    for arguments in ["", "--demo signup"] {
      answer = run_command(arguments)
      expect answer.exit_code == 2 and answer.stderr.contains("give either PROGRAM or --demo")
    }
  })
}

test "a combination that never ends doesn't hold up the others" with scenarios {
  with_tool(() => {
    expect run_command("spin --max-jumps 50") == printed("""
      main: 2 outcomes in 2 combinations
        count  outcome                                   example
            1  fault: too many backward jumps at line 3  stuck
            1  ok                                        -
      """)
  })
}

test "a reader that goes away ends the tool with 141" with scenarios {
  with_tool(() => {
    process = start_command("signup people")
    process.close_output()
    expect process.wait_for_exit(1m) == 141
  })
}

// The budget

test "a program needs no flags, and no nodes if it has none" with scenarios {
  with_tool(() => {
    expect run_command("plain --budget 0 --stats") == printed("""
      main: 1 outcome in 1 combination
        count  outcome  example
            1  ok       -
        It took 1 instruction and 0 nodes.
      """)
  })
}

test "running out of budget is reported, and the counts are only lower bounds" with scenarios {
  with_tool(() => {
    partial = """
      main: INCOMPLETE, as the diagrams outgrew their budget of 1 node
        at least  outcome  example
               2  ok       -
        Nothing is claimed about 2 of the 4 combinations.
      """
    expect run_command("gated --budget 1") == CommandResult { ..printed(partial), exit_code: 1 }

    empty = """
      main: INCOMPLETE, as the diagrams outgrew their budget of 0 nodes
        Nothing is claimed about 4 of the 4 combinations.
      """
    expect run_command("gated --budget 0") == CommandResult { ..printed(empty), exit_code: 1 }
  })
}

test "a finished report has the same examples on a tight budget" with scenarios {
  with_tool(() => {
    expect run_command("tied --max-jumps 1 --budget 14") == run_command("tied --max-jumps 1")
  })
}

// One combination

test "--alone runs one combination on each sample" with scenarios {
  with_tool(() => {
    expect run_command("signup people --alone strict,banner")
      == printed("teen: refused minimum=18\nadult: accepted")
    expect run_command("signup people --alone -") == printed("teen: accepted\nadult: accepted")
    expect run_command("spin --alone stuck")
      == printed("main: fault: too many backward jumps at line 3")
  })
}

test "--alone says that it has no use for --stats" with scenarios {
  with_tool(() => {
    expect run_command("plain --alone - --stats") == CommandResult {
      ..printed("main: ok"),
      stderr: "allflags: --stats has no effect with --alone\n",
    }

    // It makes no diagrams, so it keeps to any budget.
    write_file("program", risk_first)
    write_file("samples", risks)
    expect run_command("program samples --alone a --stats --budget 0") == CommandResult {
      ..printed("calm: ok\nrisky: locked\nusual: ok"),
      stderr: "allflags: --stats has no effect with --alone\n",
    }
  })
}

// Options

test "a second --rollout or --alone is refused" with scenarios {
  with_tool(() => {
    write_file("harms.txt", "bad enrolled_with_no_way_to_sign_in\n")
    write_file("plan.txt", "never split_recovery_codes\n")
    expect_repeat_refused("--demo --rollout harms.txt --rollout plan.txt", "--rollout")
    expect_repeat_refused("--demo --rollout missing --rollout plan.txt", "--rollout")
    expect_repeat_refused("--demo --alone passkeys --alone signups_paused", "--alone")
  })
}

test "each option in the help is refused if it's given twice, even alike" with scenarios {
  with_tool(() => {
    var tried = 0
    for line in run_command("--help").stdout.lines() {
      form = line.trim().cut_text("  ").0
      if not form.starts_with("--") { continue }
      (option, value) = form.cut(' ')
      (first, second) = if value is none { ("", "") } else { (" 1", "=1") }
      expect_repeat_refused("{option}{first} plain {option}{second}", option)
      tried += 1
    }

    expect tried >= 7
  })
}

test "a file may have an option's name" with scenarios {
  with_tool(() => {
    write_file("--alone", "return ok")
    expect run_command("--alone - -- --alone") == printed("main: ok")
  })
}

// Files

test "bad input is refused, with the place and the reason" with scenarios {
  with_tool(() => {
    expect run_command("missing") == refused("missing: no such file or folder")
    expect run_command("broken") == refused("broken:2: 'push' isn't an instruction")
    expect run_command("signup spin") == refused("spin:1: expected NAME=VALUE, but found 'stuck'")
    expect run_command("signup") == refused("the program has inputs, so it needs a file of samples")
    expect run_command("spin --alone strict") == refused("the program has no flag 'strict'")
  })
}

test "a register that's only set on some paths is refused where it's read" with scenarios {
  with_tool(() => {
    write_file("program", "flag a\njump_if a end\nset days 7\nend:\nreturn ok days=days\n")
    answer = run_command("program")
    expect answer.exit_code == 2 and answer.stdout == "" and answer.stderr.contains("program:5: ")
  })
}

test "a CR that would hide a rule or a sample in a comment is refused" with scenarios {
  with_tool(() => {
    write_file("program.txt", risky)
    write_file("samples.txt", "risky risk=1\n")
    expect run_rollout("program.txt samples.txt", "# rules\rbad locked\r")
      == stray_cr("rollout.txt:1")

    write_file("samples.txt", "calm risk=0\r\nusual risk=0 # most\rrisky risk=1\r\n")
    expect run_rollout("program.txt samples.txt", "bad locked\n") == stray_cr("samples.txt:2")
  })
}

test "a file is read whole with any mix of line ends, and refused for any stray CR" (seed: u64)
    with scenarios {
  with_tool(() => {
    var rng = random.new(seed)
    files = [
      ("program", risky),
      ("samples", "calm risk=0\nrisky risk=1"),
      ("rules", "never !a\nbad locked"),
    ]
    for (name, text) in files { write_file(name, text) }
    arguments = "program samples --rollout rules"
    whole = run_command(arguments)
    expect whole.exit_code == 3

    for (name, text) in files {
      lines = text.lines()
        .map(line => "{line}{["", " ", "# note"][rng.below(3)]}{["", "\r"][rng.below(2)]}")

      // The CR goes anywhere but just before an LF.
      var damaged = lines + [""]
      at = rng.below(damaged.size)
      damaged[at].insert(rng.below(max(damaged[at].size, 1)), "\r")
      write_file(name, damaged.join("\n"))
      expect run_command(arguments) == stray_cr("{name}:{at + 1}")

      write_file(name, lines.join("\n") + "\n")
      expect run_command(arguments) == whole
    }
  })
}
