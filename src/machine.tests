import random
import ./alone
import ./parser
import ./random_programs { random_handlers, random_loops, random_program, random_rules }
import ./together
import ./truth_tables { allows, flag_count, flags_of, has }

const ample: Budget = 1_000_000

const usual_jumps = 20

type FewJumps = Int where 0 <= it <= usual_jumps

fn explore_text(
  text: Str,
  inputs: [Int] = [],
  budget: Budget = ample,
  max_jumps: Size = usual_jumps,
) -> Exploration {
  program = parser.parse(text)
  together.run(program, Schedule.of(program), inputs, max_jumps, budget)
}

// Expects each combination to be in just one set, and any outcome to be the one that it gets alone.
fn expect_agreement(text: Str, inputs: [Int], found: Exploration, max_jumps: Size = usual_jumps) {
  program = parser.parse(text)
  expect found.outcomes.all((_, set) => set != nothing)
  for number in 0..1 << program.flags.size {
    expect_own_outcome(program, inputs, flags_of(number, program.flags.size), found, max_jumps)
  }
}

fn expect_own_outcome(
  program: Program,
  inputs: [Int],
  flags: [Bool],
  found: Exploration,
  max_jumps: Size,
) {
  outcomes = found.outcomes.keys().filter(key => has(found.store, found.outcomes[key], flags))
  expect outcomes.size + found.unfinished.count(set => has(found.store, set, flags)) == 1
  if outcomes is [outcome] {
    expect outcome == alone.run(program, inputs, flags, max_jumps)
  }
}

test "each combination gets the outcome that it gets alone" (
  seed: u64,
  input: Int,
  max_jumps: FewJumps,
) {
  var rng = random.new(seed)
  for i in 0..10 {
    text = random_program(edit rng, backward: F64(i) / 10.0)
    found = explore_text(text, [input], max_jumps: max_jumps)
    expect found.unfinished.is_empty()
    expect_agreement(text, [input], found, max_jumps)
  }
}

test "under rules, the allowed ones still do, and no other is in any set" (seed: u64, input: i8) {
  var rng = random.new(seed)
  program = parser.parse(random_program(edit rng, backward: 0.3))
  rules = random_rules(edit rng, flag_count, 8)
  for budget in [0, 10, 20, 40, ample] {
    found = together.run(
      program,
      Schedule.of(program),
      [input],
      usual_jumps,
      budget,
      rules,
    ) catch _ {
      expect allowed.count(rules, Schedule.of(program).flags_by_first_use, budget) fails _
      continue
    }

    expect found.unfinished.is_empty() or budget < ample
    expect found.outcomes.all((_, set) => set != nothing)
      and found.store.peak_node_count() <= budget
    for number in 0..1 << flag_count {
      flags = flags_of(number)
      if allows(rules, flags) {
        expect_own_outcome(program, [input], flags, found, usual_jumps)
      } else {
        expect not (found.outcomes.values() + found.unfinished).any(
          set => has(found.store, set, flags)
        )
      }
    }
  }
}

test "whenever the budget runs out, what has been found so far is right" (seed: u64, input: i8) {
  var rng = random.new(seed)
  text = random_program(edit rng, backward: 0.3)
  for budget in 0..100 by 7 {
    found = explore_text(text, [input], budget)
    expect found.store.peak_node_count() <= budget
    expect_agreement(text, [input], found)
  }
}

test "so it is in nested loops, with more flags and inputs" (seed: u64, inputs: [i8; 3]) {
  var rng = random.new(seed)
  text = random_loops(edit rng, flags: rng.between(7, 9), inputs: 3)
  numbers = [Int(inputs[0]), inputs[1], inputs[2]]
  peak = explore_text(text, numbers).store.peak_node_count()

  // Smaller budgets have nodes freed in the middle of a loop, and then stop the run there.
  for budget in [peak, peak / 2, peak / 5] {
    found = explore_text(text, numbers, budget)
    expect found.unfinished.is_empty() or budget < peak
    expect_agreement(text, numbers, found)
  }
}

test "with far too many flags to try, some combinations are checked" (seed: u64, inputs: [Int; 4]) {
  var rng = random.new(seed)
  text = random_loops(edit rng, flags: rng.between(20, 80), inputs: 4)
  program = parser.parse(text)
  found = explore_text(text, inputs, budget: 20_000)
  for _ in 0..100 {
    density = rng.float()
    flags = List.filled_by(program.flags.size, _ => rng.chance(density))
    expect_own_outcome(program, inputs, flags, found, usual_jumps)
  }
}

test "a sample that's finished on one budget is finished on any larger one" (seed: u64, input: i8) {
  var rng = random.new(seed)
  text = random_loops(edit rng, flags: 7, inputs: 1)
  peak = explore_text(text, [input]).store.peak_node_count()
  expect List
    .filled_by(12, i => explore_text(text, [input], peak / (12 - i)).unfinished.is_empty())
    .is_sorted()
}

test "with no loops, no instruction runs twice" (seed: u64, input: i8) {
  var rng = random.new(seed)
  text = random_program(edit rng, backward: 0.0)
  expect explore_text(text, [input]).instructions_run <= parser.parse(text).code.size
}

test "branches rejoin even if one side is out of line" {
  var text = "set total 0\n", rare = ""
  for i in 0..8 {
    text.add("flag f{i}\njump_if f{i} rare{i}\nback{i}:\n")
    rare.add("rare{i}:\nadd total total 1\njump back{i}\n")
  }

  text.add("return ok total=total\n{rare}")
  found = explore_text(text)
  expect found.instructions_run == parser.parse(text).code.size
  expect_agreement(text, [], found)
}

test "branches in a loop rejoin each time round, and again when they've all left it" {
  text = """
    flag longer
    flag skip
    add left 3 longer
    set total 0
    top:
    jump_unless left end
    sub left left 1
    jump_if skip top
    add total total 10
    jump top
    end:
    return ok total=total
    """
  found = explore_text(text)
  expect found.instructions_run == 2 + 4 * 5 + 2
  expect_agreement(text, [], found)
}

test "the limit on backward jumps is each combination's own" {
  // The two loops take six jumps between them, but only `a` with `b` takes them all.
  text = """
    flag a
    flag b
    mul left a 3
    first:
    sub left left 1
    ge again left 0
    jump_if again first
    mul left b 3
    second:
    sub left left 1
    ge again left 0
    jump_if again second
    return ok
    """
  max_jumps = each(0..=7)
  found = explore_text(text, max_jumps: max_jumps)
  expect found.outcomes.has(:gave_up(12)) == (max_jumps < 6)
  expect_agreement(text, [], found, max_jumps)
}

// The lowest limit on backward jumps that no combination passes when it's run alone.
fn most_jumps_alone(program: Program) -> Size {
  var most: Size = 0
  for number in 0..1 << program.flags.size {
    flags = flags_of(number, program.flags.size)
    while alone.run(program, [], flags, most) is :gave_up(_) { most += 1 }
  }

  most
}

test "a limit costs nothing until a combination passes it, if branches are independent" (
  seed: u64,
) {
  var rng = random.new(seed)
  text = random_handlers(edit rng)
  most = most_jumps_alone(parser.parse(text))
  loose = explore_text(text, max_jumps: 1_000_000)
  tight = explore_text(text, max_jumps: most)
  expect tight.instructions_run == loose.instructions_run
  expect tight.store.peak_node_count() == loose.store.peak_node_count()
  for max_jumps in [most, max(most - 1, 0), rng.between(0, most)] {
    expect_agreement(text, [], explore_text(text, max_jumps: max_jumps), max_jumps)
  }
}

test "a sample that only fits its budget when its jumps are counted is finished" {
  // One side leaves a wide value waiting, and the other only needs one for a moment. The counter
  // makes the first side the longer, so it runs last.
  var text = "flag side\njump start\ntop:\nset x 0\nset y 0\njump_if side other\n", other = ""
  for i in 0..5 {
    text.add("flag f{i}\nadd x x x\nadd x x f{i}\n")
    other.add("flag g{i}\nadd y y y\nadd y y g{i}\n")
  }

  text.add("jump out\nback:\njump end\nout:\njump back\nother:\n{other}{"set y 0\n".repeat(5)}")
  text.add("end:\nreturn ok x=x\nstart:\njump_if side top\njump_if f0 top\njump top\n")
  expect not explore_text(text, budget: 100).unfinished.is_empty()

  found = explore_text(text, budget: 100, max_jumps: 2)
  expect found.unfinished.is_empty()
  expect_agreement(text, [], found, 2)
}

test "nodes that are no longer needed don't count against the budget" {
  // Each round compares the flags, as a number, with another threshold.
  var text = "set number 0\n"
  for i in 0..6 {
    text.add("flag f{i}\nadd number number number\nadd number number f{i}\n")
  }

  for threshold in 1..64 {
    text.add("mul mixed number {2 * threshold + 1}\nrem mixed mixed 67\nlt low mixed {threshold}\n")
  }

  text.add("return ok low=low\n")
  expect explore_text(text).store.peak_node_count() > 5000

  // The number's own 64 alternatives take 125 nodes, and one comparison's unions take up to 175.
  found = explore_text(text, budget: 400)
  expect found.unfinished.is_empty()
  expect_agreement(text, [], found)
}

// Changes one byte of a program, or cuts the program short there.
test "a damaged program is refused, or else runs as it does alone" (seed: u64) {
  var rng = random.new(seed)
  original = random_program(edit rng, backward: 0.3)
  for _ in 0..20 {
    var bytes = copy original.bytes
    at = rng.below(bytes.size)
    if rng.chance(0.2) {
      bytes.truncate(at)
    } else {
      bytes[at] = if rng.chance(0.5) { bytes[rng.below(bytes.size)] } else { u8(rng.below(256)) }
    }

    text = bytes.utf8_lossy()
    program = parser.parse(text) catch _ { continue }
    inputs = List.filled(program.input_count, 3)
    expect_agreement(text, inputs, explore_text(text, inputs))
  }
}
