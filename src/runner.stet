// Runs a sample on whichever machine suits it.
//
// The one-pass machine is far faster, but takes only some programs, and learns nothing if it runs
// out of budget. The general one takes over then.
import ./diagrams { Budget, Store }
import ./findings { Findings }
import ./general_driver
import ./goal { Goal }
import ./one_pass_driver { OnePassDriver }
import ./plan { Plan }
import ./pool { Limits, Pool }
import ./setup { Setup }

// It's reused from one sample to the next, and only for one setup.
pub type Runner {
  goal: Goal,
  budget: Budget,  // The user's, which decides whether a sample is finished.
  share: Budget,   // As much of that as this runner's diagrams may hold.
  limits: Limits = Limits {},
  kept: OnePassDriver? = none,
  favors_general: Bool = false,
  cap_factor: Size = 1,  // How much the cap has been raised. It's fixed while a machine is kept.
}
  claim every method { @budget == old @budget and @share == old @share }

  // The machine that it keeps is within its share, and is dropped before any other is made.
  claim @share <= @budget and if @kept is some(kept) { kept.pass.budget() <= @share }
  claim if @favors_general { @kept is none and trial_budget <= @share }

// The machines ask about the flags in opposite orders, so a few programs that are huge for one are
// tiny for the other. Before the one-pass machine goes past the first of these budgets, the general
// one is tried with the second.
const usual_budget = 1 << 19
const trial_budget = 1 << 14

// What earlier samples left in a machine can make the next take more nodes, or fewer. So one that's
// reused gets just a fraction of the budget, and only finishes what a new one easily would.
const reuse_margin = 16

// When a value passes the cap, the general machine gets this many times as many nodes. If that's
// too few, the cap grows by as much.
const cap_growth = 4

// It's one of `core_count` runners that divide the budget.
pub fn Runner.new(take goal: Goal, budget: Budget, core_count: Size = 1) -> Runner {
  require core_count > 0
  claim result.budget == budget and result.share * core_count <= budget

  Runner { goal, budget, share: budget / core_count }
}

// Adds the sample's findings. Returns false if the diagrams outgrew its share.
//
// A sample is finished if a new machine of either kind can finish it on the whole share, whatever
// came before. Those are the last two tries, and the others only save time.
pub fn Runner.run(edit self, setup: Setup, inputs: [Int], edit out: Findings) -> Bool {
  // Every machine that it makes, of either kind, is held to its share.
  claim before Pool.new(room, _) { room <= old @share }
  claim before Store.new(_, room, _) { room <= old @share }

  // What a sample took mustn't depend on which came before it.
  if @goal.has_stats() { (@kept, @favors_general, @cap_factor) = (none, false, 1) }

  // 1. The general machine's trial, if that finished the last sample.
  if @favors_general {
    if @try_general(setup, inputs, trial_budget, edit out) { return true }
    @favors_general = false
  }

  // 2. The one-pass machine that's kept, which finishes most samples. While there's a cap, it takes
  // turns with the general one, and the cap is raised whenever neither finishes.
  loop {
    if @try_kept(setup, inputs, edit out) { return true }
    cap = @cap(setup) else break
    if @try_general(setup, inputs, min(cap_growth * cap, @share), edit out) { return true }
    @cap_factor *= cap_growth
  }

  if setup.plan is some(plan) {
    // 3. The general machine's trial, before the one-pass machine goes past its usual budget.
    @favors_general = @share > usual_budget and @try_general(setup, inputs, trial_budget, edit out)
    if @favors_general { return true }

    // 4. A new one-pass machine. With the whole budget's limits, it takes the same steps on any
    // share.
    var fresh = @new_one_pass(setup, plan, @share, @limits.fitted(@budget))
    if fresh.try_run(setup, plan, @goal, inputs, edit out) { return true }
  }

  // 5. The general machine, whose findings stand even if it doesn't finish.
  @run_general(setup, inputs, @share, edit out)
}

// A try adds nothing if it returns false.
fn Runner.try_general(
  self,
  setup: Setup,
  inputs: [Int],
  budget: Budget,
  edit out: Findings,
) -> Bool {
  proved require @kept is none and budget <= @share

  start = out.mark()
  is_finished = @run_general(setup, inputs, budget, edit out)
  if not is_finished { out.truncate(start) }
  is_finished
}

// Makes a one-pass machine if none is kept, and only keeps it if it finishes the sample.
fn Runner.try_kept(edit self, setup: Setup, inputs: [Int], edit out: Findings) -> Bool {
  proved require not @favors_general

  if setup.plan is some(plan) {
    if @kept is none {
      room = @kept_budget()
      @kept = @new_one_pass(setup, plan, room, Limits { ..@limits.fitted(room), cap: @cap(setup) })
    }

    edit kept = @kept else panic("it has just been made")
    if kept.try_run(setup, plan, @goal, inputs, edit out) { return true }
  }

  @kept = none
  false
}

fn Runner.kept_budget(self) -> Budget {
  safe = if @goal.has_stats() { @budget } else { @budget / reuse_margin }
  min(min(safe, @share), usual_budget)
}

// Under a narrow rollout, a large value in the one-pass machine is mostly about combinations that
// are ruled out, which the general one never runs. So the kept machine's values have a cap on their
// size, though flags that no rule names may need it raised.
fn Runner.cap(self, setup: Setup) -> Size? {
  if setup.plan is none { return none }
  cap = (try setup.narrow_nodes) * @cap_factor

  // There's none once it's so high that the machine would run out of room first.
  room = @kept_budget()
  highest = if @cap_factor == 1 { room } else { room / pool.nodes_per_alternative }
  if cap <= highest { cap } else { none }
}

// Every machine is made through one of the next two. They exist for their `proved require`, which
// shows that the kept machine is dropped first, so that the two can't exceed the share together.

fn Runner.run_general(
  self,
  setup: Setup,
  inputs: [Int],
  budget: Budget,
  edit out: Findings,
) -> Bool {
  proved require @kept is none

  general_driver.run(setup, @goal, inputs, budget, edit out)
}

fn Runner.new_one_pass(
  self,
  setup: Setup,
  plan: Plan,
  budget: Budget,
  limits: Limits,
) -> OnePassDriver {
  proved require @kept is none

  OnePassDriver.new(setup, plan, budget, limits)
}
