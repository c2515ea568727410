// Runs a sample on whichever machine suits it, and writes its report.
//
// The one-pass machine is far faster, but takes only some programs, and learns nothing if it runs
// out of budget. The general one takes over then.
import ./diagrams { Budget, Store }
import ./one_pass { Pass }
import ./ordering { Ordering }
import ./outcome { Outcome }
import ./partitions { Level }
import ./plan { Plan }
import ./pool { Limits, Pool }
import ./report
import ./rollout { Rollout }
import ./setup { Setup }
import ./suspects { Suspects }
import ./tally { Tally }
import ./together
import ./weights { Weight }

// The reports of some samples. Under a rollout, each sample also has its suspects.
pub data Findings { text: Text = "", suspects: List<Suspects> = [] }

pub fn Findings.sizes(self) -> (Size, Size) { (@text.size, @suspects.size) }

pub fn Findings.truncate(edit self, sizes: (Size, Size)) {
  @text.truncate(sizes.0)
  @suspects.truncate(sizes.1)
}

// Drops the last sample's report, which begins at `start`, if that sample can't end badly.
// Otherwise a blank line follows it.
pub fn Findings.abridge(edit self, start: Size) {
  require start <= @text.size

  // The earlier reports are left alone, and so are the suspects, which decide the verdict.
  claim @suspects == old @suspects
  claim @text.bytes.starts_with((old @text).bytes[..start])

  // A report is never lost if its sample has a bad example, or wasn't finished.
  claim if @suspects.last() is some(own) and (own.found.size > 0 or own.rest is :over_budget) {
    @text == old @text + "\n"
  }

  last = @suspects.last() else panic("under a rollout, each sample has suspects")
  if last.is_all_clear() { @text.truncate(start) } else { @text.push('\n') }
}

// It's reused from one sample to the next, and only for one setup.
pub type Reporter {
  budget: Budget,  // The user's, which decides whether a sample is finished.
  share: Budget,   // As much of that as this reporter's diagrams may hold.
  limits: Limits = Limits {},
  quick: Quick? = none,
  favors_general: Bool = false,
  cap_factor: Size = 1,  // How much a narrow rollout's cap has been raised.
}
  claim every method { @budget == old @budget and @share == old @share }

  // The machine that it keeps is within its share, and is dropped before any other is made.
  claim @share <= @budget and if @quick is some(quick) { quick.pass.budget() <= @share }
  claim if @favors_general { @quick is none and trial_budget <= @share }

// The machines ask about the flags in opposite orders, so a few programs that are huge for one are
// tiny for the other. Before the one-pass machine goes past the first of these budgets, the general
// one is tried with the second.
const usual_budget = 1 << 19
const trial_budget = 1 << 14

// What earlier samples left in a machine can make the next take more nodes, or fewer. So one that's
// reused gets just a fraction of the budget, and only finishes what a new one easily would.
const reuse_margin = 16

// When a value passes the cap, the general machine gets this many times as many nodes. If that's
// too few, the cap grows by as much.
const cap_growth = 4

// It's one of `core_count` reporters that divide the budget.
pub fn Reporter.new(budget: Budget, core_count: Size = 1) -> Reporter {
  require core_count > 0
  claim result.budget == budget and result.share * core_count <= budget

  Reporter { budget, share: budget / core_count }
}

// Adds what follows the sample's name. Returns false if the diagrams outgrew its share.
//
// A sample is finished if a new machine of either kind can finish it, whatever came before. The
// earlier tries only save time.
pub fn Reporter.add_report(edit self, setup: Setup, inputs: [Int], edit out: Findings) -> Bool {
  // Every machine that it makes, of either kind, is held to its share.
  claim before Pool.new(room, _) { room <= old @share }
  claim before Store.new(_, room, _) { room <= old @share }

  // What a sample took mustn't depend on which came before it.
  if setup.has_stats { (@quick, @favors_general, @cap_factor) = (none, false, 1) }
  if @favors_general and @try_general(setup, inputs, edit out) { return true }
  if @try_narrow(setup, inputs, edit out) { return true }
  if @try_one_pass(setup, inputs, edit out) { return true }
  if setup.plan is some(plan) {
    if @share > usual_budget and @try_general(setup, inputs, edit out) { return true }

    // With the whole budget's limits, it takes the same steps on any share.
    var fresh = @new_quick(setup, plan, @share, @limits.fitted(@budget))
    if fresh.try_report(setup, plan, inputs, edit out) { return true }
  }

  @run_general(setup, inputs, @share, edit out)
}

// This adds nothing if it returns false, and nor do the others that try.
fn Reporter.try_general(edit self, setup: Setup, inputs: [Int], edit out: Findings) -> Bool {
  proved require @quick is none and trial_budget <= @share

  start = out.sizes()
  @favors_general = @run_general(setup, inputs, trial_budget, edit out)
  if not @favors_general { out.truncate(start) }
  @favors_general
}

// Under a narrow rollout, a large value in the one-pass machine is mostly about combinations that
// are ruled out, which the general one never runs. So the values' size is capped, and the machines
// take turns. The cap is raised whenever neither finishes, as flags that no rule names may need.
fn Reporter.try_narrow(edit self, setup: Setup, inputs: [Int], edit out: Findings) -> Bool {
  proved require not @favors_general

  first_cap = setup.narrow_nodes else return false
  if setup.plan is none { return false }
  (start, room) = (out.sizes(), @usual_room(setup))
  loop {
    // It isn't raised so far that the machine would run out of room first.
    cap = first_cap * @cap_factor
    if cap > if @cap_factor == 1 { room } else { room / pool.nodes_per_alternative } {
      return false
    }

    if @try_one_pass(setup, inputs, edit out, cap) { return true }
    if @run_general(setup, inputs, min(cap_growth * cap, @share), edit out) { return true }
    out.truncate(start)
    @cap_factor *= cap_growth
  }
}

fn Reporter.try_one_pass(
  edit self,
  setup: Setup,
  inputs: [Int],
  edit out: Findings,
  cap: Size? = none,
) -> Bool {
  proved require not @favors_general

  if setup.plan is some(plan) {
    if @quick is none {
      room = @usual_room(setup)
      @quick = @new_quick(setup, plan, room, Limits { ..@limits.fitted(room), cap })
    }

    edit quick = @quick else panic("it has just been made")
    if quick.try_report(setup, plan, inputs, edit out) { return true }
  }

  @quick = none
  false
}

// The budget of the one-pass machine that it keeps.
fn Reporter.usual_room(self, setup: Setup) -> Budget {
  safe = if setup.has_stats { @budget } else { @budget / reuse_margin }
  min(min(safe, @share), usual_budget)
}

fn Reporter.run_general(
  self,
  setup: Setup,
  inputs: [Int],
  budget: Budget,
  edit out: Findings,
) -> Bool {
  proved require @quick is none

  add_general(setup, inputs, budget, edit out)
}

fn Reporter.new_quick(self, setup: Setup, plan: Plan, budget: Budget, limits: Limits) -> Quick {
  proved require @quick is none

  Quick.new(setup, plan, budget, limits)
}

// The one-pass machine, and the reports that it has made lately.
type Quick {
  pass: Pass,
  ordering: Ordering,
  ruled_levels: List<Level> = [],  // Those for which the pass was given the rules.
  signature: List<Int> = [],
  reports: Map<List<Int>, Report> = Map(),  // By signature.
  report_bytes: Size = 0,
}

type Report { text: Text, suspects: Suspects? }

const max_report_bytes = 1 << 21

fn Quick.new(setup: Setup, plan: Plan, budget: Budget, limits: Limits) -> Quick {
  Quick { pass: Pass.new(plan, budget, limits), ordering: Ordering.new(plan, setup.rules().size) }
}

// After it has returned false, it mustn't be used again.
fn Quick.try_report(
  edit self,
  setup: Setup,
  plan: Plan,
  inputs: [Int],
  edit out: Findings,
) -> Bool {
  @add_report(setup, plan, inputs, edit out) catch _ { return false }
  if setup.has_stats {
    report.add_stats(edit out.text, @pass.instructions_run, @pass.peak_node_count())
  }

  true
}

// Many samples end in the very same way, and then the counting and writing needn't be done again.
fn Quick.add_report(edit self, setup: Setup, plan: Plan, inputs: [Int], edit out: Findings) {
  @ordering.suit(plan, inputs)
  @pass.run(plan, inputs, @ordering.levels)
  if not setup.rules().is_empty() and @ruled_levels != @ordering.levels {
    @pass.allow(setup.rules(), @ordering.levels)
    @ruled_levels = @ordering.levels
  }

  is_signed = @ordering.is_fixed() and @pass.sign(edit @signature)
  if is_signed and @reports.get(@signature) is some(known) {
    if known.suspects is some(theirs) { out.suspects.push(theirs) }
    return out.text.add(known.text)
  }

  start = out.text.size
  own = @examine(setup, plan, edit out.text)
  var size = out.text.size - start + 8 * @signature.size
  if own is some(theirs) {
    out.suspects.push(theirs)
    size += theirs.found.sum(flags => flags.size)
  }

  if not is_signed or size > max_report_bytes { return }
  if @report_bytes + size > max_report_bytes { (@reports, @report_bytes) = (Map(), 0) }
  @reports[@signature] = Report { text: out.text[start..], suspects: own }
  @report_bytes += size
}

// Writes the last run's table, unless this is a search. It has suspects if there's a rollout.
fn Quick.examine(edit self, setup: Setup, plan: Plan, edit out: Text) -> Suspects? {
  if setup.rollout is some(rollout) and setup.search is some(search) {
    return @pass.seek(plan, @ordering.levels, rollout, search)
  }

  found = @pass.outcomes(plan, @ordering.levels)
  report.add_weights(edit out, setup, found)
  setup.rollout.map(rollout => first_suspect(found, rollout, plan))
}

fn first_suspect(found: Map<Outcome, Weight>, rollout: Rollout, plan: Plan) -> Suspects {
  examples = found.filter_map((outcome, weight) => if rollout.is_bad(outcome) {
    some(weight.simplest)
  } else {
    none
  })

  Suspects.starting_with(examples.min().map(example => plan.flags_of(example)))
}

fn add_general(setup: Setup, inputs: [Int], budget: Budget, edit out: Findings) -> Bool {
  found = together.run(
    setup.program,
    setup.schedule,
    inputs,
    setup.max_jumps,
    budget,
    setup.rules(),
  ) catch _ {
    return false
  }

  if setup.rollout is some(rollout) and setup.search is some(search) {
    sought = suspects.seek(found, rollout, search)
    out.suspects.push(sought)
    return sought.rest is not :over_budget
  }

  tally = Tally.of(setup.program, found, setup.total)
  report.add_tally(edit out.text, setup, tally, budget)
  if setup.has_stats {
    report.add_stats(edit out.text, found.instructions_run, found.store.peak_node_count())
  }

  if setup.rollout is some(rollout) {
    out.suspects.push(suspects.first(found, rollout, setup.schedule.flags_by_first_use))
  }

  found.unfinished.is_empty()
}
