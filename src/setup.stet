// What's worked out once for all the samples.
import big { Nat }
import ./allowed
import ./bytecode { Program }
import ./census
import ./diagrams { Budget }
import ./plan { Plan }
import ./rollout { Rollout }
import ./schedule { Schedule }

pub type Setup {
  pub readonly program: Program,
  pub readonly schedule: Schedule,
  pub readonly plan: Plan?,         // It's none if the one-pass machine can't take the program.
  pub readonly total: Nat,          // How many combinations are allowed.
  pub readonly combinations: Text,  // The same, as a report words it.
  pub readonly max_jumps: Size,
  pub readonly rollout: Rollout = Rollout {},  // An empty one allows every combination.
  pub readonly narrow_nodes: Size? = none,     // See Rollout.narrow_nodes.
}

pub fn Setup.new(take program: Program, max_jumps: Size) -> Setup {
  schedule = Schedule.of(program)
  plan = Plan.of(program, schedule, max_jumps)
  total = census.combination_count(program.flags.size)
  combinations = combinations_text(total, "combination")
  Setup { program, schedule, plan, total, combinations, max_jumps }
}

// Covers only the combinations that the rollout allows. It fails if the rules outgrow the budget.
pub fn Setup.under(take self, rollout: Rollout, budget: Budget) -> Setup {
  rules = allowed.arranged(rollout.rules, @schedule.flags_by_first_use)
  total = allowed.count(rules, @schedule.flags_by_first_use, budget)
  combinations = combinations_text(total, "allowed combination")

  // The one-pass machine's values cover every combination, and only its counts leave any out.
  plan = Plan.of(rollout.simplified(@program), @schedule, @max_jumps)
  narrow_nodes = rollout.narrow_nodes(total, @program.flags.size)
  Setup { ..self, plan, total, combinations, rollout: Rollout { ..rollout, rules }, narrow_nodes }
}

fn combinations_text(count: Nat, noun: Str) -> Text {
  if count.to_u64() == 1 { "1 {noun}" } else { "{count.decimal().with_commas()} {noun}s" }
}
