import random
import ./alone
import ./demo
import ./findings_cache { entry_count }
import ./goal { Style }
import ./parser
import ./plain_reports { expect_true_report, rows_of }
import ./rollout { Rollout, Rule, Setting }
import ./setup { without_cap }
import ./suspects { Search }
import ./random_programs {
  low_limits, random_choices, random_inputs, random_loops, random_mixed, random_narrow_rules,
  random_price, random_program, random_rules, random_service,
}
import ./truth_tables { allows, flags_of }
import ./weights

const ample: Budget = 10_000_000
const table_only: Goal = :report(Style {})
const with_suspects: Goal = :report(Style { listing: :whole })

// Expects the very text that the general machine's tally gives, which is the plain version.
fn Runner.expect_plain_report(edit self, setup: Setup, inputs: [Int]) {
  var found = Findings {}, plain = Findings {}
  expect @try_kept(setup, inputs, edit found)
  expect general_driver.run(setup, @goal, inputs, ample, edit plain)
  expect found == plain
}

test "both machines report a random program alike" (seed: u64, input: Int) {
  var rng = random.new(seed), runner = Runner.new(table_only, ample)
  setup = Setup.new(parser.parse(random_program(edit rng, backward: 0.0)), 0)
  for each in [input, 0, 1, input] { runner.expect_plain_report(setup, [each]) }
}

test "both machines report a random service alike" (seed: u64) {
  var rng = random.new(seed), runner = Runner.new(table_only, ample)
  setup = Setup.new(parser.parse(random_service(edit rng, flags: 11, rules: 40)), 0)
  for _ in 0..2 {
    runner.expect_plain_report(setup, [rng.below(101), rng.below(101)])
  }
}

test "both machines report the demonstration alike" {
  (program, people) = demo.load()
  setup = Setup.new(program, 100)

  // With the lower limit, shared values are forgotten every few samples, and their places reused.
  limits = Limits { shared_nodes: each(1500, Limits {}.shared_nodes) }
  var rng = random.new(1)
  var runner = Runner { goal: table_only, budget: ample, share: ample, limits }
  for person in people { runner.expect_plain_report(setup, person.inputs) }
  for _ in 0..200 {
    inputs = [20, 2, 2, 101, 2, 2, 2].map(choices => rng.below(choices))
    runner.expect_plain_report(setup, inputs)
  }
}

test "samples that end in the same way share a report" {
  (program, people) = demo.load()
  setup = Setup.new(program, 100)
  var runner = Runner.new(table_only, ample), inputs = copy people[0].inputs
  for age in [41, 14, 67, 15, 30] {
    inputs[0] = age
    runner.expect_plain_report(setup, inputs)
  }

  expect runner.kept is some(kept) and entry_count(kept.cache) == 2
}

test "both machines report the most flags that a pass takes alike" {
  var text = "set all 1\n", runner = Runner.new(table_only, ample)
  for i in 0..weights.max_flags { text.add("flag f{i}\nboth all all f{i}\n") }
  runner.expect_plain_report(Setup.new(parser.parse(text + "return ok all=all"), 0), [])
}

test "a tight budget leaves the report as the general machine has it, or complete" (
  seed: u64,
  input: i8,
) {
  var rng = random.new(seed), complete = Findings {}
  setup = Setup.new(parser.parse(random_program(edit rng, backward: 0.1)), 20)
  expect general_driver.run(setup, table_only, [input], ample, edit complete)
  for budget in 0..100 by 7 {
    var runner = Runner.new(table_only, budget), found = Findings {}, plain = Findings {}
    is_complete = runner.run(setup, [input], edit found)
    is_plain_complete = general_driver.run(setup, table_only, [input], budget, edit plain)
    expect is_complete or not is_plain_complete
    expect found == if is_complete { complete } else { plain }
  }
}

test "a program that's only small for the general machine stays with it" {
  // The choices come last, so the one-pass machine would have to tell all the data flags apart.
  var text = "input x\n", choices = ""
  for i in 0..24 {
    text.add("flag data{i}\nflag choice{i}\nset r{i} data{i}\n")
    choices.add("jump_unless choice{i} l{i}\nset x r{i}\nl{i}:\n")
  }

  setup = Setup.new(parser.parse("{text}{choices}return ok x=x"), 0)
  var runner = Runner.new(table_only, ample)
  for input in [7, 0] {
    var found = Findings {}, plain = Findings {}
    expect runner.run(setup, [input], edit found) and runner.favors_general
    expect general_driver.run(setup, table_only, [input], ample, edit plain) and found == plain
  }
}

fn Runner.report(edit self, setup: Setup, inputs: [Int]) -> (Bool, Text) {
  var out = Findings {}
  is_complete = @run(setup, inputs, edit out)
  (is_complete, out.text)
}

fn first_report(
  setup: Setup,
  inputs: [Int],
  budget: Budget,
  goal: Goal = table_only,
) -> (Bool, Text) {
  var runner = Runner.new(goal, budget)
  runner.report(setup, inputs)
}

// Returns a budget on which the sample is finished if it comes first, and isn't with a node less.
fn tightest_budget(setup: Setup, inputs: [Int]) -> Budget {
  var low: Budget = 0, high: Budget = 1 << 14
  while low < high {
    middle = (low + high) / 2
    if first_report(setup, inputs, middle).0 { high = middle } else { low = middle + 1 }
  }

  low
}

test "a finished report doesn't depend on a limit or a budget that it's within" (seed: u64) {
  var rng = random.new(seed)
  program = parser.parse(random_choices(edit rng))
  (_, expected) = first_report(Setup.new(program, 100), [], ample)
  for max_jumps in [1, 2, 100] {
    setup = Setup.new(program, max_jumps)
    var general = Findings {}
    expect general_driver.run(setup, table_only, [], ample, edit general)
      and general.text == expected
    expect first_report(setup, [], tightest_budget(setup, [])) == (true, expected)
  }
}

test "on the edge of the budget, neither earlier samples nor a share changes a report" (seed: u64) {
  var rng = random.new(seed)
  setup = Setup.new(parser.parse(random_service(edit rng, flags: 9, rules: 30)), 0)
  samples = List.filled_by(4, _ => [rng.below(101), rng.below(101)])
  edge = tightest_budget(setup, samples[0])
  for budget in [edge, max(edge - 1, 0), 2 * edge] {
    expected = samples.map(inputs => first_report(setup, inputs, budget))
    var whole = Runner.new(table_only, budget), half = Runner.new(table_only, budget, 2)
    for i in [1, 0, 2, 0, 0, 3, 1, 0] {
      expect whole.report(setup, samples[i]) == expected[i]
      on_half = half.report(setup, samples[i])
      expect on_half == expected[i] or not on_half.0
    }
  }
}

test "a reused machine only finishes what a new one could with half of the margin" (seed: u64) {
  var rng = random.new(seed)
  setup = Setup.new(parser.parse(random_service(edit rng, flags: 9, rules: 20)), 0)
  plan = setup.plan else panic("it has no loop")
  budget = reuse_margin * rng.below(1 << rng.between(4, 11))
  var runner = Runner.new(table_only, budget), out = Findings {}
  for _ in 0..30 {
    inputs = [rng.below(8) * 10, rng.below(8) * 10]
    if not runner.try_kept(setup, inputs, edit out) { continue }
    var fresh = OnePassDriver.new(setup, plan, budget / 2, Limits {}.fitted(budget))
    expect fresh.try_run(setup, plan, table_only, inputs, edit out)
  }
}

test "a report on nested loops is what running each combination alone gives" (seed: u64) {
  var rng = random.new(seed), runner = Runner.new(table_only, ample)
  program = parser.parse(random_loops(edit rng, flags: rng.between(7, 10), inputs: 3))
  setup = Setup.new(program, rng.below(25))
  for _ in 0..2 {
    inputs = List.filled_by(3, _ => rng.between(-1, 3))
    expect_true_report(runner.report(setup, inputs).1, program, inputs, setup.max_jumps)
  }
}

test "under rules, either machine reports just the allowed combinations" (seed: u64) {
  var rng = random.new(seed), runner = Runner.new(with_suspects, ample)
  program = parser.parse(random_mixed(edit rng))
  rules = random_rules(edit rng, program.flags.size, 14)
  setup = Setup.new(program, 10).under(Rollout { rules }, ample)
  if setup.total.is_zero() { return }
  for _ in 0..3 {
    inputs = random_inputs(edit rng, program)
    expect_true_report(runner.report(setup, inputs).1, program, inputs, 10, rules)
    if setup.plan is not none { runner.expect_plain_report(setup, inputs) }
  }
}

test "flags that a rule holds on or off don't split the one-pass machine's values" {
  var text = "set x 0\n", rules = List<Rule>(), runner = Runner.new(with_suspects, ample)
  for flag in 0..40 {
    text.add("flag f{flag}\nadd x x x\nadd x x f{flag}\n")
    if flag % 8 != 0 {
      rules.push(Rule { settings: [Setting { flag, is_on: flag % 2 == 0 }] })
    }
  }

  setup = Setup.new(parser.parse(text + "return ok x=x"), 0).under(Rollout { rules }, ample)
  runner.expect_plain_report(setup, [])
}

test "under a narrow rollout, a sample's nodes depend on what's allowed" (seed: u64) {
  var rng = random.new(seed)
  flags = rng.between(15, 18)
  program = parser.parse(random_price(edit rng, flags))

  // Up to two flags are left free.
  rules = random_narrow_rules(edit rng, flags - rng.below(3))
  setup = Setup.new(program, 0).under(Rollout { rules }, ample)
  style = Style { listing: :whole, has_stats: true }
  (is_complete, text) = first_report(setup, [1_000_000], ample, :report(style))
  nodes = text.words().list().last_items(2)[0].replace(",", "").to_int() else panic("it has stats")
  allowed_count = setup.total.to_u64() else panic("few are allowed")
  expect is_complete and nodes <= 16 * flags * Int(allowed_count)
}

test "the cap changes no report or search, on any budget or share" (seed: u64) {
  var rng = random.new(seed)
  program =
    parser.parse(if rng.chance(0.5) { random_price(edit rng, 9) } else { random_mixed(edit rng) })
  rules = random_narrow_rules(edit rng, program.flags.size - rng.below(3))
  rollout = Rollout { rules, bad_kinds: Set.of([rng.below(program.return_kinds.size)]) }
  setup = Setup.new(program, 10).under(rollout, ample)
  samples = List.filled_by(
    3,
    _ => List.filled_by(program.input_count, _ => [0, 1, 50, 1_000_000][rng.below(4)]),
  )
  for inputs in samples {
    (_, text) = first_report(setup, inputs, ample, with_suspects)
    expect_true_report(text, program, inputs, 10, rules)
  }

  limits = Limits { small_nodes: [2, 100][rng.below(2)] }
  for goal in [with_suspects, :search(Search { known: [], wanted: 3 })] {
    for budget in [ample, rng.below(1 << rng.between(6, 14))] {
      var whole = Runner { goal, budget, share: budget, limits }
      var quarter = Runner { goal, budget, share: budget / 4, limits }
      for inputs in samples {
        var uncapped = Runner { goal, budget, share: budget, limits }, expected = Findings {}
        is_complete = uncapped.run(without_cap(setup), inputs, edit expected)

        var found = Findings {}, on_quarter = Findings {}
        expect whole.run(setup, inputs, edit found) == is_complete and found == expected
        expect not quarter.run(setup, inputs, edit on_quarter) or on_quarter == expected
      }
    }
  }
}

test "a sample that passes the cap doesn't take later ones off the one-pass machine" {
  var rng = random.new(1), runner = Runner.new(with_suspects, ample)
  rules = random_narrow_rules(edit rng, 12)
  setup = Setup.new(parser.parse(random_price(edit rng, 12)), 0).under(Rollout { rules }, ample)
  expect runner.report(setup, [1_000_000]).0 and runner.kept is none
  expect runner.report(setup, [0]).0 and runner.kept is not none
}

test "a search finds the simplest bad combinations that nothing earlier covers" (seed: u64) {
  var rng = random.new(seed)
  program = parser.parse(random_mixed(edit rng))
  flag_count = program.flags.size
  rollout = Rollout {
    rules: random_rules(edit rng, flag_count, 6),
    bad_kinds: Set.of([rng.below(program.return_kinds.size)]),
  }

  known = List.filled_by(rng.below(3), _ => List.filled_by(flag_count, _ => rng.chance(0.4)))
  search = Search { known, wanted: rng.between(1, 11) }
  setup = Setup.new(program, 10).under(rollout, ample)
  if setup.total.is_zero() { return }

  limits = low_limits(edit rng)
  var runner = Runner { goal: :search(search), budget: ample, share: ample, limits }
  for _ in 0..3 {
    inputs = random_inputs(edit rng, program)
    var left = List
      .filled_by(1 << flag_count, number => flags_of(number, flag_count))
      .filter(flags => {
        allows(rollout.rules, flags)
          and rollout.is_bad(alone.run(program, inputs, flags, 10))
          and allows(known.map(cause => Rule.against(cause)), flags)
      })

    var out = Findings {}
    expect runner.run(setup, inputs, edit out) and out.text == ""
    [answer] = out.suspects else panic("a sample has one answer")
    for suspect in answer.found {
      expect left.has(suspect)
        and left.all(flags => flags.count(on => on) >= suspect.count(on => on))
      left.retain(flags => allows([Rule.against(suspect)], flags))
    }

    expect if answer.rest is :cleared {
      left.is_empty()
    } else {
      answer.found.size == search.wanted
    }

    if setup.plan is not none { runner.expect_plain_report(setup, inputs) }
  }
}

test "with far too many flags to try, each example leads to its outcome" (seed: u64) {
  var rng = random.new(seed)
  flags = rng.between(40, 70)
  has_loops = rng.chance(0.5)
  program = parser.parse(
    if has_loops { random_loops(edit rng, flags, 2) } else { random_service(edit rng, flags, 12) }
  )

  inputs = [rng.below(101), rng.below(101)]

  // Some outgrow any budget, and their examples have to be right too.
  (_, text) = first_report(Setup.new(program, 10), inputs, 20_000)
  for row in rows_of(text, program) {
    expect alone.run(program, inputs, row.example, 10).describe(program) == row.outcome
  }
}

// Each sample differs from some earlier one in just one way, which its signature has to show.
const near_misses = """
  flag a
  flag b
  flag c
  input way
  input n
    add on a b
    eq t way 0
    jump_if t field
    eq t way 1
    jump_if t varying_field
    eq t way 2
    jump_if t fault
    eq t way 3
    jump_if t step
    eq t way 4
    jump_if t condition
    jump_if c inner
    jump_if n outer
    return one
  inner:
    jump_unless n outer
    return one
  outer:
    jump_if a other
    return two
  field:
    return seen n=n
  varying_field:
    mul n n on
    return seen n=n
  fault:
    sub n n 1
    div n -9223372036854775808 n
    return one
  step:
    jump_if n other
    return one
  condition:
    ge t on n
    jump_if t other
    return one
  other:
    return other
  """

// Reports each of the samples in turn, under limits that make values private or soon forgotten.
fn expect_own_reports(text: Str, samples: [List<Int>]) {
  program = parser.parse(text)
  setup = Setup.new(program, 0)
  for small_nodes in [0, 1, 100] {
    for most in [0, 5, 20, 1000] {
      for spare_nodes in [0, 1000] {
        limits = Limits { small_nodes, spare_nodes, shared_nodes: most }
        var runner = Runner { goal: table_only, budget: ample, share: ample, limits }
        for inputs in samples + samples.reversed() {
          expect_true_report(runner.report(setup, inputs).1, program, inputs, 0)
        }
      }
    }
  }
}

test "a report isn't reused for a sample that ends a little differently" {
  var samples = List<List<Int>>()
  for way in 0..6 {
    for n in [0, 1, 2, 3, -1, 1 << 61, (1 << 61) + 1, -(1 << 62)] { samples.push([way, n]) }
  }

  expect_own_reports(near_misses, samples)
}

test "nor if its condition only has the place of an earlier one that was freed" {
  var text = "input n\nset on 0\n"
  for i in 0..4 { text.add("flag f{i}\nadd on on f{i}\n") }
  text.add("ge t on n\njump_if t many\nreturn few\nmany:\nreturn many")
  expect_own_reports(text, List.filled_by(24, i => [1 + i * i % 7 % 4]))
}

test "nor if the same conditions branch off at other places" {
  text = """
    flag a
    flag b
    input n
      jump_if a second
      jump_if b first_rest
      return first
    second:
      jump_if b second_rest
      return second
    first_rest:
      jump_if n left
      jump right
    second_rest:
      jump_if n right
      jump left
    left:
      return left
    right:
      return right
    """
  expect_own_reports(text, [[0], [1]])
}

test "nor if the same levels stand for other flags" {
  choice = "flag a\nflag b\ninput n\njump_if n other\nset x a\njump end\nother:\nset x b\nend:\n"
  expect_own_reports(choice + "add x x 1\n".repeat(20) + "return ok x=x", [[0], [1]])
}

test "each of many samples gets its own report, whatever is remembered or forgotten" (seed: u64) {
  var rng = random.new(seed)
  program = parser.parse(
    if rng.chance(0.5) {
      random_program(edit rng, backward: 0.0)
    } else {
      random_service(edit rng, flags: 4, rules: rng.between(1, 8))
    }
  )

  setup = Setup.new(program, 0)
  limits = Limits {
    small_nodes: [2, 6, 100][rng.below(3)],
    spare_nodes: rng.below(50),
    shared_nodes: rng.below(1 << rng.between(3, 10)),
  }

  var runner = Runner { goal: table_only, budget: ample, share: ample, limits }
  for _ in 0..40 {
    inputs = random_inputs(edit rng, program, low: -2, high: 4)
    var out = Findings {}
    expect runner.try_kept(setup, inputs, edit out)
    expect_true_report(out.text, program, inputs, 0)
  }
}
