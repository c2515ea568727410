// Runs a sample on whichever machine suits it, and writes its report.
//
// The one-pass machine is far faster, but takes only some programs, and learns nothing if it runs
// out of budget. The general one takes over then.
import ./diagrams { Budget, Store }
import ./findings { Findings }
import ./general_driver
import ./one_pass_driver { OnePassDriver }
import ./plan { Plan }
import ./pool { Limits, Pool }
import ./setup { Setup }

// It's reused from one sample to the next, and only for one setup.
pub type Reporter {
  budget: Budget,  // The user's, which decides whether a sample is finished.
  share: Budget,   // As much of that as this reporter's diagrams may hold.
  limits: Limits = Limits {},
  kept: OnePassDriver? = none,
  favors_general: Bool = false,
  cap_factor: Size = 1,  // How much a narrow rollout's cap has been raised.
}
  claim every method { @budget == old @budget and @share == old @share }

  // The machine that it keeps is within its share, and is dropped before any other is made.
  claim @share <= @budget and if @kept is some(kept) { kept.pass.budget() <= @share }
  claim if @favors_general { @kept is none and trial_budget <= @share }

// The machines ask about the flags in opposite orders, so a few programs that are huge for one are
// tiny for the other. Before the one-pass machine goes past the first of these budgets, the general
// one is tried with the second.
const usual_budget = 1 << 19
const trial_budget = 1 << 14

// What earlier samples left in a machine can make the next take more nodes, or fewer. So one that's
// reused gets just a fraction of the budget, and only finishes what a new one easily would.
const reuse_margin = 16

// When a value passes the cap, the general machine gets this many times as many nodes. If that's
// too few, the cap grows by as much.
const cap_growth = 4

// It's one of `core_count` reporters that divide the budget.
pub fn Reporter.new(budget: Budget, core_count: Size = 1) -> Reporter {
  require core_count > 0
  claim result.budget == budget and result.share * core_count <= budget

  Reporter { budget, share: budget / core_count }
}

// Adds what follows the sample's name. Returns false if the diagrams outgrew its share.
//
// A sample is finished if a new machine of either kind can finish it, whatever came before. The
// earlier tries only save time.
pub fn Reporter.add_report(edit self, setup: Setup, inputs: [Int], edit out: Findings) -> Bool {
  // Every machine that it makes, of either kind, is held to its share.
  claim before Pool.new(room, _) { room <= old @share }
  claim before Store.new(_, room, _) { room <= old @share }

  // What a sample took mustn't depend on which came before it.
  if setup.has_stats { (@kept, @favors_general, @cap_factor) = (none, false, 1) }
  if @favors_general and @try_general(setup, inputs, edit out) { return true }
  if @try_narrow(setup, inputs, edit out) { return true }
  if @try_one_pass(setup, inputs, edit out) { return true }
  if setup.plan is some(plan) {
    if @share > usual_budget and @try_general(setup, inputs, edit out) { return true }

    // With the whole budget's limits, it takes the same steps on any share.
    var fresh = @new_one_pass(setup, plan, @share, @limits.fitted(@budget))
    if fresh.try_run(setup, plan, inputs, edit out) { return true }
  }

  @run_general(setup, inputs, @share, edit out)
}

// This adds nothing if it returns false, and nor do the others that try.
fn Reporter.try_general(edit self, setup: Setup, inputs: [Int], edit out: Findings) -> Bool {
  proved require @kept is none and trial_budget <= @share

  start = out.mark()
  @favors_general = @run_general(setup, inputs, trial_budget, edit out)
  if not @favors_general { out.truncate(start) }
  @favors_general
}

// Under a narrow rollout, a large value in the one-pass machine is mostly about combinations that
// are ruled out, which the general one never runs. So the values' size is capped, and the machines
// take turns. The cap is raised whenever neither finishes, as flags that no rule names may need.
fn Reporter.try_narrow(edit self, setup: Setup, inputs: [Int], edit out: Findings) -> Bool {
  proved require not @favors_general

  first_cap = setup.narrow_nodes else return false
  if setup.plan is none { return false }
  (start, room) = (out.mark(), @usual_room(setup))
  loop {
    // It isn't raised so far that the machine would run out of room first.
    cap = first_cap * @cap_factor
    if cap > if @cap_factor == 1 { room } else { room / pool.nodes_per_alternative } {
      return false
    }

    if @try_one_pass(setup, inputs, edit out, cap) { return true }
    if @run_general(setup, inputs, min(cap_growth * cap, @share), edit out) { return true }
    out.truncate(start)
    @cap_factor *= cap_growth
  }
}

fn Reporter.try_one_pass(
  edit self,
  setup: Setup,
  inputs: [Int],
  edit out: Findings,
  cap: Size? = none,
) -> Bool {
  proved require not @favors_general

  if setup.plan is some(plan) {
    if @kept is none {
      room = @usual_room(setup)
      @kept = @new_one_pass(setup, plan, room, Limits { ..@limits.fitted(room), cap })
    }

    edit kept = @kept else panic("it has just been made")
    if kept.try_run(setup, plan, inputs, edit out) { return true }
  }

  @kept = none
  false
}

// The budget of the one-pass machine that it keeps.
fn Reporter.usual_room(self, setup: Setup) -> Budget {
  safe = if setup.has_stats { @budget } else { @budget / reuse_margin }
  min(min(safe, @share), usual_budget)
}

fn Reporter.run_general(
  self,
  setup: Setup,
  inputs: [Int],
  budget: Budget,
  edit out: Findings,
) -> Bool {
  proved require @kept is none

  general_driver.run(setup, inputs, budget, edit out)
}

fn Reporter.new_one_pass(
  self,
  setup: Setup,
  plan: Plan,
  budget: Budget,
  limits: Limits,
) -> OnePassDriver {
  proved require @kept is none

  OnePassDriver.new(setup, plan, budget, limits)
}
