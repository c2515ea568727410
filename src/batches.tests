import random
import ./parser
import ./random_programs { random_program }
import ./samples { Sample }
import ./written_text { Output, Page }

fn report_on(core_count: Size, setup: Setup, samples: Roster, budget: Budget) -> (Text, Bool) {
  with Output = Page {} {
    summary = report_all(setup, Style {}, samples, budget, core_count, text => Output.add(text))
    (Output.contents(), summary.is_complete)
  }
}

fn roster_of(inputs: [Int]) -> Roster {
  Roster.of(List.filled_by(inputs.size, i => Sample { name: "s{i}", inputs: [inputs[i]] }), 1)
}

test "several cores write what one does, whatever the budget" (seed: u64) {
  var rng = random.new(seed)
  setup = Setup.new(parser.parse(random_program(edit rng, backward: 0.1)), 5)
  samples = roster_of(List.filled_by(rng.between(1, 12), _ => rng.between(-2, 2)))
  budget = rng.below(400)
  expect report_on(4, setup, samples, budget) == report_on(1, setup, samples, budget)
}

// The input says how many of the flags are gathered into the outcome.
fn gathering() -> Setup {
  var text = "input n\nset x 0\n"
  for i in 0..7 {
    text.add("flag f{i}\nle over n {i}\njump_if over end\nmul x x 2\nadd x x f{i}\n")
  }

  Setup.new(parser.parse(text + "end:\nreturn ok x=x"), 0)
}

test "a sample that outgrows its share gets the whole budget, and keeps its place" {
  setup = gathering()
  samples = roster_of([1, 0, 2, 5, 1, 1, 7, 5, 5, 0, 1, 2, 1, 0, 1, 5])
  (text, is_complete) = report_on(1, setup, samples, 100)
  expect not is_complete and text.count("INCOMPLETE") == 1 and text.count(": 32 outcomes") == 4
  expect report_on(1, setup, samples, 25).0.count("INCOMPLETE") == 5

  // The cores take their turns in many orders.
  simulate(() => { expect report_on(4, setup, samples, 100) == (text, false) })
}
