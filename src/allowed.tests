import random
import ./random_programs { random_rules }
import ./rollout { Setting }
import ./truth_tables { allows, flag_count, new_store, table_of, table_where }

const order: List<Flag> = [4, 0, 5, 2, 1, 3]

test "the diagram and the count have just what no rule matches" (seed: u64) {
  var rng = random.new(seed), store = new_store()
  rules = random_rules(edit rng, flag_count, 12)
  expected = table_where(flags => allows(rules, flags))
  set = diagram(edit store, rules)
  expect table_of(store, set) == expected
  expect count(arranged(rules, order), order, 1000).to_u64() == u64(expected.count_ones())
}

test "rules that fit one budget fit any larger one, and have the same count" (seed: u64) {
  var rng = random.new(seed)
  rules = random_rules(edit rng, flag_count, 12)
  counts = List.filled_by(60, budget => some(count(rules, order, budget)) catch _ { none })
  expect counts.map(found => found is not none).is_sorted()
  expect counts.all(found => found is none or found == count(rules, order, 1000))
}

test "the order of the lines, and of the flags on a line, changes nothing" (seed: u64) {
  var rng = random.new(seed)
  rules = random_rules(edit rng, flag_count, 12)
  var shuffled = copy rules
  rng.shuffle(edit shuffled)
  for edit rule in shuffled { rng.shuffle(edit rule.settings) }
  expect arranged(shuffled, order) == arranged(rules, order)
}

test "what earlier rules leave behind doesn't count against the budget" {
  // No two of twenty flags may be on together.
  var rules = List<Rule>()
  for a in 0..20 {
    for b in 0..a {
      rules.push(Rule { settings: [a, b].map(flag => Setting { flag, is_on: true }) })
    }
  }

  flags: List<Flag> = List.filled_by(20, flag => flag)
  expect count(arranged(rules, flags), flags, 100).to_u64() == 21
}
