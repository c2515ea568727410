// For tests: a set of combinations of six flags as a plain u64, with a bit for each combination.
import ./diagrams { Diagram, Store, everything, nothing }
import ./rollout { Rule }

pub const flag_count = 6

// The order is scrambled, so that a flag that's mistaken for its level is noticed.
pub fn new_store(budget: Size = 100_000) -> Store { Store.new([2, 5, 0, 3, 1, 4], budget) }

// Bit i of a combination's number is flag i.
pub fn flags_of(number: Int, count: Size = flag_count) -> List<Bool> {
  List.filled_by(count, flag => (number >> flag) & 1 == 1)
}

pub fn allows(rules: [Rule], flags: [Bool]) -> Bool {
  rules.all(rule => rule.settings.any(setting => flags[setting.flag] != setting.is_on))
}

pub fn has(store: Store, set: Diagram, flags: [Bool]) -> Bool {
  var rest = set
  while store.question(rest) is some(question) {
    rest = if flags[question.flag] { question.on } else { question.off }
  }

  rest == everything
}

pub fn table_of(store: Store, set: Diagram) -> u64 { table_where(flags => has(store, set, flags)) }

pub fn table_where(is_member: fn([Bool]) -> Bool) -> u64 {
  var bits = u64(0)
  for number in 0..64 {
    if is_member(flags_of(number)) { bits |= u64(1) << number }
  }

  bits
}

pub fn diagram_of(edit store: Store, bits: u64) -> Diagram {
  var set = nothing
  for number in 0..64 {
    if (bits >> number) & 1 == 0 { continue }
    var member = everything
    for flag, is_on in flags_of(number) {
      on = store.with_flag(flag)
      member = store.intersection(member, if is_on { on } else { on.complement() })
    }

    set = store.union(set, member)
  }

  set
}
