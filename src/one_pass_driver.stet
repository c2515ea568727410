// Runs samples on the one-pass machine, and turns how each ended into findings.
import ./diagrams { Budget }
import ./findings { Findings }
import ./findings_cache { FindingsCache }
import ./goal { Goal }
import ./one_pass { Pass }
import ./ordering { Ordering }
import ./outcome { Outcome }
import ./partitions { Level }
import ./plan { Plan }
import ./pool { Limits }
import ./report
import ./rollout { Rollout }
import ./setup { Setup }
import ./suspects { Suspects }
import ./weights { Weight }

// It's reused from one sample to the next, and only for one setup and goal.
pub type OnePassDriver {
  pub readonly pass: Pass,
  ordering: Ordering,
  ruled_levels: List<Level> = [],  // Those for which the pass was given the rules.
  signature: List<Int> = [],
  pub readonly cache: FindingsCache = FindingsCache.new(),
}

pub fn OnePassDriver.new(
  setup: Setup,
  plan: Plan,
  budget: Budget,
  limits: Limits,
) -> OnePassDriver {
  OnePassDriver {
    pass: Pass.new(plan, budget, limits),
    ordering: Ordering.new(plan, setup.rollout.rules.size),
  }
}

// Returns false if the diagrams outgrew the budget. Then it has added nothing, and mustn't be used
// again.
pub fn OnePassDriver.try_run(
  edit self,
  setup: Setup,
  plan: Plan,
  goal: Goal,
  inputs: [Int],
  edit out: Findings,
) -> Bool {
  @run(setup, plan, goal, inputs, edit out) catch _ { return false }
  if goal.has_stats() {
    report.add_stats(edit out.text, @pass.instructions_run, @pass.peak_node_count())
  }

  true
}

fn OnePassDriver.run(
  edit self,
  setup: Setup,
  plan: Plan,
  goal: Goal,
  inputs: [Int],
  edit out: Findings,
) {
  @ordering.suit(plan, inputs)
  @pass.run(plan, inputs, @ordering.levels)
  if not setup.rollout.rules.is_empty() and @ruled_levels != @ordering.levels {
    @pass.allow(setup.rollout.rules, @ordering.levels)
    @ruled_levels = @ordering.levels
  }

  is_signed = @ordering.is_fixed() and @pass.sign(edit @signature)
  if is_signed and @cache.get(@signature) is some(known) { return out.extend(known) }

  start = out.mark()
  @add_findings(setup, plan, goal, edit out)
  if is_signed { @cache.remember(@signature, out, start) }
}

// They're about the pass's last run.
fn OnePassDriver.add_findings(edit self, setup: Setup, plan: Plan, goal: Goal, edit out: Findings) {
  match goal {
    :report(style) => {
      found = @pass.outcomes(plan, @ordering.levels)
      report.add_weights(edit out.text, setup, found)
      if style.listing.has_verdict() {
        out.suspects.push(first_suspect(found, setup.rollout, plan))
      }
    }
    :search(search) => out.suspects.push(@pass.seek(plan, @ordering.levels, setup.rollout, search))
  }
}

fn first_suspect(found: Map<Outcome, Weight>, rollout: Rollout, plan: Plan) -> Suspects {
  examples = found.filter_map((outcome, weight) => if rollout.is_bad(outcome) {
    some(weight.simplest)
  } else {
    none
  })

  Suspects.starting_with(examples.min().map(example => plan.flags_of(example)))
}
