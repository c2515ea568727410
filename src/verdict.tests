import random { Rng }
import ./bytecode { Program }
import ./parser
import ./plain_reports { expect_true_causes, rows_of }
import ./random_programs { random_inputs, random_mixed, random_rules }
import ./rollout { Rollout }
import ./samples { Sample }
import ./truth_tables { allows, flags_of }
import ./written_text { Output, Page }

const ample: Budget = 1_000_000
const max_jumps = 10

type Case { program: Program, people: List<Sample>, rollout: Rollout }

// Returns none if the rules outgrow the budget or allow nothing.
fn Case.check_on(
  self,
  core_count: Size,
  budget: Budget,
  is_brief: Bool = false,
) -> (Verdict, Text)? {
  setup = Setup.new(@program, max_jumps).under(@rollout, budget) catch _ { return none }

  if setup.total.is_zero() { return none }
  with Output = Page {} {
    samples = Roster.of(@people, @program.input_count)
    style = Style { listing: if is_brief { :brief } else { :whole } }
    verdict = check(setup, style, samples, budget, core_count, text => Output.add(text))
    (verdict, Output.contents())
  }
}

fn Case.allowed(self) -> List<List<Bool>> {
  count = @program.flags.size
  List.filled_by(1 << count, n => flags_of(n, count)).filter(flags => allows(@rollout.rules, flags))
}

// Says how it ends, if that's badly.
fn Case.bad_ending(self, person: Sample, flags: [Bool]) -> Text? {
  outcome = alone.run(@program, person.inputs, flags, max_jumps)
  if outcome is :returned(kind, _) and not @rollout.bad_kinds.has(kind) { return none }
  "{person.name}: {outcome.describe(@program)}"
}

// Holds the verdict and the causes to what running each allowed combination alone gives.
fn Case.expect_true_verdict(self, verdict: Verdict, text: Str) {
  lines = (text.split_text("\n\n").list().last() else "").lines()
  expect (verdict is :unknown) == text.contains("INCOMPLETE")
  if verdict is :unknown {
    expect lines == ["UNKNOWN: the diagrams outgrew their budget"]
    return
  }

  allowed = @allowed()
  bad = @people.map(person => allowed.filter(flags => @bad_ending(person, flags) is not none))
  failing = bad.count(own => not own.is_empty())
  if failing == 0 {
    expect verdict is :pass and lines == ["PASS: no sample can end badly"]
    return
  }

  expect verdict is :failed
  expect lines[0] == "FAIL: {failing} of {@people.size.with_noun("sample")} can end badly"
  extent: causes.Extent = match lines[lines.size - 1] {
    "# There are more." => :more
    "# The search for causes outgrew the budget." => :over_budget
    else => :whole
  }

  listed = lines[1..lines.size - Int(extent is not :whole)]
  expect listed.map(line => (line.count(","), line)).is_sorted()
  found = listed.map(line => @cause_on(line)).list()
  expect_true_causes(Causes { found, extent }, bad.flat_map(own => own))
}

// Expects the line to name the first sample for which its cause ends badly.
fn Case.cause_on(self, line: Str) -> List<Bool> {
  list = if line.starts_with("never ") { line.words().list()[1] } else { "-" }
  flags = combination.parse(list, @program.flags)
  ending = @people.filter_map(person => @bad_ending(person, flags))[0]
  expect line
    == if list == "-" { "# with no flag on, {ending}" } else { "never {list}  # {ending}" }
  flags
}

// Each flag adds to a score, and some take away, so a sample's limit gives it many causes.
fn random_scoring(edit rng: Rng) -> Text {
  var text = "input limit\nset score 0\n"
  for i in 0..8 {
    text.add("flag f{i}\nmul t f{i} {rng.between(-6, 20)}\nadd score score t\n")
  }

  text + "sub score score 25\ngt t score limit\njump_if t high\nreturn ok\nhigh:\nreturn high\n"
}

fn random_case(edit rng: Rng) -> Case {
  program =
    parser.parse(if rng.chance(0.4) { random_scoring(edit rng) } else { random_mixed(edit rng) })
  people = List.filled_by(rng.between(1, 7), i => {
    Sample { name: "s{i}", inputs: random_inputs(edit rng, program, scale: 10) }
  })

  rollout = Rollout {
    rules: random_rules(edit rng, program.flags.size, 6),
    bad_kinds: Set.of([rng.below(program.return_kinds.size)]),
  }

  Case { program, people, rollout }
}

test "the verdict and the causes are what running each combination alone gives" (seed: u64) {
  var rng = random.new(seed)
  case = random_case(edit rng)
  (verdict, text) = case.check_on(1, ample) else return
  expect not text.contains("outgrew")
  case.expect_true_verdict(verdict, text)
}

test "on any budget they're true, and the same on any number of cores" (seed: u64) {
  var rng = random.new(seed)
  case = random_case(edit rng)
  budget = rng.below(1 << rng.between(5, 10))
  (verdict, text) = case.check_on(1, budget) else return
  case.expect_true_verdict(verdict, text)
  expect case.check_on(4, budget) == (verdict, text)
  if not text.contains("outgrew") { expect case.check_on(1, ample) == (verdict, text) }
}

// Each sample's limit is a little lower, so each has causes that cover some of the last one's.
fn lowering_limits() -> Case {
  var text = "input limit\nset score 0\n"
  for i in 0..8 {
    text.add("flag f{i}\nmul t f{i} {3 + i * i}\nadd score score t\n")
  }

  Case {
    program: parser.parse(text + "gt t score limit\njump_if t high\nreturn ok\nhigh:\nreturn high"),
    people: List.filled_by(9, i => Sample { name: "s{i}", inputs: [130 - 5 * i] }),
    rollout: Rollout { bad_kinds: Set.of([1]) },
  }
}

test "the cores may take their turns in any order" {
  case = lowering_limits()
  (verdict, text) = case.check_on(1, 2000) else panic("it has no rules")
  expect verdict is :failed
  simulate(() => { expect case.check_on(4, 2000) == (verdict, text) })
}

fn Case.has_bad_row(self, report: Str) -> Bool {
  bad_names = @rollout.bad_kinds.map(kind => @program.return_kinds[kind].name)
  report.contains("  fault: ") or bad_names.any(name => {
    rows_of(report, @program).any(row => row.outcome.cut(' ').0 == name)
  })
}

// What --brief should print, going only by the text that's printed without it.
fn Case.abridged(self, whole: Str) -> Text {
  parts = whole.split_text("\n\n").list()
  expect parts.size == @people.size + 1

  var text = "", left_out = 0
  for report in parts[..@people.size] {
    if report.contains("INCOMPLETE") or @has_bad_row(report) {
      text.add("{report}\n\n")
    } else {
      left_out += 1
    }
  }

  if left_out == 1 { text.add("Left out: 1 sample that can't end badly\n\n") }
  if left_out > 1 {
    text.add("Left out: {left_out} samples that can't end badly\n\n")
  }

  text + parts[@people.size]
}

test "--brief only leaves out finished reports with no bad row, on any budget and cores" (
  seed: u64,
) {
  var rng = random.new(seed)
  case = random_case(edit rng)
  for budget in [ample, rng.below(1 << rng.between(3, 10))] {
    (verdict, whole) = case.check_on(1, budget) else continue
    for core_count in [1, 2, 4] {
      expect case.check_on(core_count, budget, is_brief: true) == (verdict, case.abridged(whole))
    }
  }
}

test "a sample that --brief leaves out ends well in every allowed combination, run alone" (
  seed: u64,
) {
  var rng = random.new(seed)
  case = random_case(edit rng)
  (_, text) = case.check_on(2, rng.below(1 << rng.between(3, 12)), is_brief: true) else return
  for person in case.people {
    if text.lines().any(line => line.starts_with("{person.name}: ")) { continue }
    expect case.allowed().all(flags => case.bad_ending(person, flags) is none)
  }
}

test "with --brief, a sample that's run again is still printed or counted just once" {
  limits = [200, 130, 170, 164, 163, 200, 180, 90, 300]
  people = List.filled_by(limits.size, i => Sample { name: "s{i}", inputs: [limits[i]] })
  case = Case { ..lowering_limits(), people }

  // The samples fit in the budget, but not in a core's share of it.
  expect case.check_on(1, 600 / 4) is some((:unknown, _))
  (verdict, whole) = case.check_on(1, 600) else panic("it has no rules")
  expected = case.abridged(whole)
  expect verdict is :failed and expected.contains("Left out: 6 samples")
  simulate(() => {
    expect case.check_on(4, 600, is_brief: true) == (verdict, expected)
  })
}
