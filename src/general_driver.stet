// Runs a sample on the general machine, and turns how it ended into findings.
import ./diagrams { Budget }
import ./findings { Findings }
import ./report
import ./setup { Setup }
import ./suspects
import ./tally { Tally }
import ./together

// Returns false if the diagrams outgrew the budget, but still adds what it found before then.
pub fn run(setup: Setup, inputs: [Int], budget: Budget, edit out: Findings) -> Bool {
  found = together.run(
    setup.program,
    setup.schedule,
    inputs,
    setup.max_jumps,
    budget,
    setup.rules(),
  ) catch _ {
    return false
  }

  if setup.rollout is some(rollout) and setup.search is some(search) {
    sought = suspects.seek(found, rollout, search)
    out.suspects.push(sought)
    return sought.rest is not :over_budget
  }

  tally = Tally.of(setup.program, found, setup.total)
  report.add_tally(edit out.text, setup, tally, budget)
  if setup.has_stats {
    report.add_stats(edit out.text, found.instructions_run, found.store.peak_node_count())
  }

  if setup.rollout is some(rollout) {
    out.suspects.push(suspects.first(found, rollout, setup.schedule.flags_by_first_use))
  }

  found.unfinished.is_empty()
}
