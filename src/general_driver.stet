// Runs a sample on the general machine, and turns how it ended into findings.
import ./diagrams { Budget }
import ./findings { Findings }
import ./goal { Goal, Style }
import ./machine { Exploration }
import ./report
import ./setup { Setup }
import ./suspects
import ./tally { Tally }
import ./together

// Returns false if the diagrams outgrew the budget, but still adds what it found before then.
pub fn run(setup: Setup, goal: Goal, inputs: [Int], budget: Budget, edit out: Findings) -> Bool {
  rules = setup.rollout.rules
  found = together.run(
    setup.program, setup.schedule, inputs, setup.max_jumps, budget, rules,
  ) catch _ {
    return false
  }

  match goal {
    :report(style) => {
      add_report(setup, style, found, budget, edit out)
      found.unfinished.is_empty()
    }
    :search(search) => {
      sought = suspects.seek(found, setup.rollout, search)
      out.suspects.push(sought)
      sought.rest is not :over_budget
    }
  }
}

fn add_report(setup: Setup, style: Style, found: Exploration, budget: Budget, edit out: Findings) {
  report.add_tally(edit out.text, setup, Tally.of(setup.program, found, setup.total), budget)
  if style.has_stats {
    report.add_stats(edit out.text, found.instructions_run, found.store.peak_node_count())
  }

  if style.listing.has_verdict() {
    out.suspects.push(suspects.first(found, setup.rollout, setup.schedule.flags_by_first_use))
  }
}
