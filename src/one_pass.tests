import random { Rng }
import ./alone
import ./bytecode { Program }
import ./parser
import ./random_programs { low_limits, random_program, random_rules, random_service }
import ./schedule { Schedule }
import ./truth_tables { allows, flags_of }
import ./weights { flag_bits }

const ample: Budget = 1_000_000
const max_jumps = 100

fn plan_of(program: Program) -> Plan? { Plan.of(program, Schedule.of(program), max_jumps) }

// Runs with the flags in any order, and expects what comes of running each combination alone.
fn Pass.expect_agreement(
  edit self,
  program: Program,
  plan: Plan,
  inputs: [Int],
  edit rng: Rng,
  rules: [Rule] = [],
) {
  count = program.flags.size
  var levels = List.filled_by(count, flag => u8(flag))
  rng.shuffle(edit levels)
  @run(plan, inputs, levels)
  @allow(rules, levels)
  expect @instructions_run <= program.code.size

  // Bit i of these numbers is the flag that's used i-th.
  combinations = List.filled_by(1 << count, n => {
    var flags = List.filled(count, false)
    for bit, is_on in flags_of(n, count) { flags[plan.flags_by_first_use[bit]] = is_on }
    flags
  })

  members = List
    .filled_by(1 << count, n => n)
    .filter(n => allows(rules, combinations[n]))
    .group_by(n => alone.run(program, inputs, combinations[n], max_jumps))

  found = @outcomes(plan, levels)
  expect found.size == members.size
  for outcome, own in members {
    expect found[outcome].count == u64(own.size)
    expect own.min_by(n => (n.count_ones(), n)) == Int(flag_bits(found[outcome].simplest))
  }
}

test "each outcome has the count and example that running alone gives" (seed: u64, input: Int) {
  var rng = random.new(seed)
  for i in 0..10 {
    program = parser.parse(random_program(edit rng, backward: F64(i % 2) / 10.0))
    plan = plan_of(program) else continue
    var pass = Pass.new(plan, ample, if i < 3 { Limits {} } else { low_limits(edit rng) })
    for each in [input, rng.between(-3, 3), input] {
      pass.expect_agreement(program, plan, [each], edit rng)
    }
  }
}

test "so does each of a service's, sample after sample" (seed: u64) {
  var rng = random.new(seed)
  program = parser.parse(random_service(edit rng, flags: 7, rules: 30))
  plan = plan_of(program) else panic("it has no loop")
  var pass = Pass.new(plan, ample, low_limits(edit rng))
  for _ in 0..3 {
    pass.expect_agreement(program, plan, [rng.below(101), rng.below(101)], edit rng)
  }
}

test "under rules, only the allowed combinations are counted or shown" (seed: u64) {
  var rng = random.new(seed)
  program = parser.parse(
    if rng.chance(0.5) {
      random_program(edit rng, backward: 0.0)
    } else {
      random_service(edit rng, flags: 7, rules: 30)
    }
  )

  plan = plan_of(program) else panic("it has no loop")
  var pass = Pass.new(plan, ample, if rng.chance(0.3) { Limits {} } else { low_limits(edit rng) })
  for _ in 0..4 {
    rules = random_rules(edit rng, program.flags.size, 10)
    inputs = List.filled_by(program.input_count, _ => rng.below(101))
    pass.expect_agreement(program, plan, inputs, edit rng, rules)
  }
}

test "it either keeps within the budget or says that it can't" (seed: u64, input: i8) {
  var rng = random.new(seed)
  program = parser.parse(random_program(edit rng, backward: 0.0))
  plan = plan_of(program) else panic("it has no loop")
  for budget in 0..200 by 13 {
    var pass = Pass.new(plan, budget, Limits {}.fitted(budget))
    pass.expect_agreement(program, plan, [input], edit rng) catch _ {}
    expect pass.peak_node_count() <= budget
  }
}

test "branches rejoin even if one side is out of line" {
  var text = "set total 0\n", rare = "", rng = random.new(1)
  for i in 0..8 {
    text.add("flag f{i}\njump_if f{i} rare{i}\nback{i}:\n")
    rare.add("rare{i}:\nadd total total 1\njump back{i}\n")
  }

  program = parser.parse(text + "return ok total=total\n{rare}")
  plan = plan_of(program) else panic("it has no loop")
  var pass = Pass.new(plan, ample)
  pass.expect_agreement(program, plan, [], edit rng)
  expect pass.instructions_run == program.code.size
}

test "values that are no longer needed don't count against the budget" {
  var text = "set number 0\n", rng = random.new(1)
  for i in 0..6 {
    text.add("flag f{i}\nadd number number number\nadd number number f{i}\n")
  }

  for threshold in 1..64 {
    text.add("mul mixed number {2 * threshold + 1}\nrem mixed mixed 67\nlt low mixed {threshold}\n")
  }

  program = parser.parse(text + "return ok low=low\n")
  plan = plan_of(program) else panic("it has no loop")
  var roomy = Pass.new(plan, ample), tight = Pass.new(plan, 600, Limits {}.fitted(600))
  roomy.expect_agreement(program, plan, [], edit rng)
  expect roomy.peak_node_count() > 1000
  tight.expect_agreement(program, plan, [], edit rng)
}

test "the sets that a long run of refusals leaves behind don't count against the budget" {
  var text = "", rng = random.new(1)
  for i in 0..8 { text.add("flag f{i}\n") }
  for i in 0..400 {
    text.add("set hit 1\n")
    for flag in 0..8 {
      text.add("eq same f{flag} {rng.below(2)}\nboth hit hit same\n")
    }

    text.add(
      ["jump_if hit a\n", "jump_if hit b\n", "jump_unless hit l{i}\nreturn c\nl{i}:\n"][i % 3]
    )
  }

  program = parser.parse(text + "return ok\na:\nreturn a\nb:\nreturn b\n")
  plan = plan_of(program) else panic("it has no loop")
  var pass =
    Pass.new(plan, 22_000, Limits { small_nodes: 20, spare_nodes: 1000, shared_nodes: 1000 })
  pass.expect_agreement(program, plan, [], edit rng)
}
