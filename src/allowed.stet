// The combinations that a rollout's rules allow, as one of the general machine's diagrams.
import big { Nat }
import ./bytecode { Flag }
import ./census { Census }
import ./combination { Combination }
import ./counting { count_where, counts_same }
import ./diagrams { Budget, Diagram, Store, everything }
import ./rollout { Rule, is_allowed }

// Sorts the rules so that they bring the flags in one at a time, which keeps the diagrams along the
// way small. Their sizes then don't depend on how the file is arranged.
pub fn arranged(rules: [Rule], order: [Flag]) -> List<Rule> {
  claim every c: Combination { is_allowed(result, c) == is_allowed(rules, c) }

  var ranks = List.filled(order.size, 0)
  for rank, flag in order { ranks[flag] = rank }
  rules
    .map(rule => Rule { settings: rule.settings.sorted_by(setting => ranks[setting.flag]) })
    .sorted_by(rule => rule.settings.reversed().map(each => (ranks[each.flag], each.is_on)))
}

// `order` is as for Store.new.
pub fn count(rules: [Rule], order: [Flag], budget: Budget) -> Nat {
  claim before Store.new(_, room, _) { room == budget }
  claim if succeeds {
    result.value() == count_where(order.size, c => is_allowed(rules, c))
  }

  var store = Store.new(order, budget)
  set = diagram(edit store, rules)
  proof counts_same(order.size, [], c => store.has(set, c), c => is_allowed(rules, c))
  var counter = Census.new(store, order.size)
  counter.count(set)
}

// Every other Diagram of the store is void afterward.
pub fn diagram(edit store: Store, rules: [Rule]) -> Diagram {
  claim store.budget == old store.budget and identical(store.traced, old store.traced)
  claim store.flag_count() == (old store).flag_count()
  claim if succeeds {
    store.holds(result) and every c: Combination { store.has(result, c) == is_allowed(rules, c) }
  }

  var set = everything
  for rule in rules { set = without(edit store, set, rule) }
  set
}

// Takes what the rule matches out of the set. Every other Diagram of the store is void afterward.
pub fn without(edit store: Store, set: Diagram, rule: Rule) -> Diagram {
  proved require store.holds(set)
  claim store.budget == old store.budget and identical(store.traced, old store.traced)
  claim store.flag_count() == (old store).flag_count()
  claim if succeeds {
    store.holds(result) and every c: Combination {
      store.has(result, c) == ((old store).has(set, c) and not rule.matches(c))
    }
  }

  if store.is_due_for_collection() { store.collect([set]) }
  store.difference(set, matched(edit store, rule)) catch _ {
    store.collect([set])
    store.difference(set, matched(edit store, rule))
  }
}

fn matched(edit store: Store, rule: Rule) -> Diagram {
  claim store.keeps_all(old store)
  claim if succeeds {
    store.holds(result) and every c: Combination { store.has(result, c) == rule.matches(c) }
  }

  var set = everything
  for done, setting in rule.settings {
    invariant store.keeps_all(old store) and store.holds(set)
    invariant every c: Combination {
      store.has(set, c) == every i in 0..done { rule.settings[i].is_in(c) }
    }

    on = store.with_flag(setting.flag)
    set = store.intersection(set, if setting.is_on { on } else { on.complement() })
  }

  set
}
