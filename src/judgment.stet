// Reports all of the samples under a rollout, and then says whether any can end badly.
import ./batches
import ./diagrams { Budget }
import ./reporter { Setup }
import ./roster { Roster }

pub table Judgment | exit_code: u8 {
  pass             | 0
  unknown          | 1
  failed           | 3
}

pub const unknown_line = "UNKNOWN: the diagrams outgrew their budget\n"

pub fn check(
  setup: Setup,
  samples: Roster,
  budget: Budget,
  core_count: Size,
  write: concurrent fn(Str),
) -> Judgment {
  summary = batches.report_all(setup, samples, budget, core_count, write)
  if summary.suspects.size != samples.count() { panic("each sample is examined once") }
  write("\n")
  if not summary.is_complete {
    write(unknown_line)
    return :unknown
  }

  failing = summary.suspects.count(suspects => not suspects.found.is_empty())
  if failing == 0 {
    write("PASS: no sample can end badly\n")
    return :pass
  }

  write("FAIL: {failing.with_commas()} of {samples.count().with_noun("sample")} can end badly\n")
  :failed
}
