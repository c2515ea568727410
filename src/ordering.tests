import random
import ./parser
import ./random_programs { random_service }
import ./schedule { Schedule }

fn levels_of(text: Str, inputs: [Int], rule_count: Size = 0) -> List<Level> {
  program = parser.parse(text)
  plan = Plan.of(program, Schedule.of(program), 0) else panic("it has no loop")
  var ordering = Ordering.new(plan, rule_count)
  ordering.suit(plan, inputs)
  ordering.levels
}

const rules = """
  flag a
  flag b
  flag c
  input n
  set risk 0
  set days 0
  jump_unless c first
  jump_unless n first
  add risk risk 1
  first:
  add days days b
  add risk risk a
  add risk risk b
  add risk risk c

  """

const ending = "return ok risk=risk days=days"

test "a small program's flags are in the order of their first uses" {
  expect levels_of(rules + ending, [each(0, 1)]) == [2, 1, 0]
}

test "a larger one's are in the order that its busiest register needs them" {
  text = rules + "add risk risk 1\n".repeat(min_changes) + ending
  expect levels_of(text, [0]) == [0, 1, 2]
  expect levels_of(text, [1]) == [1, 2, 0]
}

test "under a rollout with many rules, they stay in the order of their first uses" {
  text = rules + "add risk risk 1\n".repeat(min_changes) + ending
  expect levels_of(text, [0], max_rules) == [0, 1, 2]
  expect levels_of(text, [0], max_rules + 1) == [2, 1, 0]
}

test "each flag has a level of its own" (seed: u64, a: Int, b: Int) {
  var rng = random.new(seed)
  expect levels_of(random_service(edit rng, flags: 9, rules: 40), [a, b]).sorted()
    == List.filled_by(9, level => Level(level))
}
