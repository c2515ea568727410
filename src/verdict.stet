// Reports all of the samples under a rollout, and then says whether any can end badly, and why.
import ./alone
import ./batches
import ./causes { Causes, count_on }
import ./combination
import ./diagrams { Budget }
import ./goal { Style }
import ./outcome { Outcome }
import ./roster { Roster }
import ./setup { Setup }

pub table Verdict | exit_code: u8 {
  pass            | 0
  unknown         | 1
  failed          | 3
}

pub const unknown_line = "UNKNOWN: the diagrams outgrew their budget\n"

pub fn check(
  setup: Setup,
  style: Style,
  samples: Roster,
  budget: Budget,
  core_count: Size,
  write: concurrent fn(Str),
) -> Verdict {
  proved require style.listing.has_verdict()

  summary = batches.report_all(setup, style, samples, budget, core_count, write)
  if summary.suspects.size != samples.count() { panic("each sample is examined once") }
  write(style.listing.left_out_lines(summary.suspects))
  if not summary.is_complete {
    write(unknown_line)
    return :unknown
  }

  failing = summary.suspects.count(own => not own.found.is_empty())
  if failing == 0 {
    write("PASS: no sample can end badly\n")
    return :pass
  }

  write("FAIL: {failing.with_commas()} of {samples.count().with_noun("sample")} can end badly\n")
  found = causes.find(summary.suspects, (chosen, search) => {
    batches.search_all(setup, search, samples.select(chosen), budget, core_count)
  })

  write(list_causes(setup, samples, found))
  :failed
}

fn list_causes(setup: Setup, samples: Roster, list: Causes) -> Text {
  var text = ""
  for cause in list.found.sorted_by(
    flags => (count_on(flags), combination.text(flags, setup.program.flags))
  ) {
    (index, outcome) = first_bad_ending(setup, samples, cause)
    var inputs = List<Int>()
    ending = "{samples.read(index, edit inputs)}: {outcome.describe(setup.program)}"
    if count_on(cause) == 0 {
      text.add("# with no flag on, {ending}\n")
    } else {
      text.add("never {combination.text(cause, setup.program.flags)}  # {ending}\n")
    }
  }

  text + match list.extent {
    :whole => ""
    :more => "# There are more.\n"
    :over_budget => "# The search for causes outgrew the budget.\n"
  }
}

// Runs the cause on the plain interpreter, so what its line says doesn't rest on either machine.
fn first_bad_ending(setup: Setup, samples: Roster, cause: [Bool]) -> (Size, Outcome) {
  if not setup.rollout.allows(cause) { panic("a cause is allowed") }

  var inputs = List<Int>()
  for index in 0..samples.count() {
    _ = samples.read(index, edit inputs)
    outcome = alone.run(setup.program, inputs, cause, setup.max_jumps)
    if setup.rollout.is_bad(outcome) { return (index, outcome) }
  }

  panic("a cause ends badly for some sample")
}
