// Lays the samples' reports out one after another. It decides where the blank lines go, and what
// --brief leaves out.
import ./findings { Findings, Mark }
import ./suspects { Suspects }

pub type Listing =
  | plain  // Every report, and nothing after them.
  | whole  // Every report, and then a verdict.
  | brief  // Those of the samples that may end badly, a count of the rest, and then a verdict.

pub fn Listing.has_verdict(self) -> Bool { self is :whole | :brief }

// Ends the latest sample's report, which begins at `start`. It's either left out, or has a blank
// line to part it from whatever follows.
pub fn Listing.end_report(self, edit out: Findings, start: Mark, is_last_sample: Bool) {
  require start.text_size <= out.text.size

  // The earlier reports don't change, and nor do the suspects, which decide the verdict.
  claim out.suspects == old out.suspects
  claim out.text.bytes.starts_with((old out.text).bytes[..start.text_size])

  // A report is never lost if its sample has a bad example, or wasn't finished.
  claim if self is :whole | :brief
      and out.suspects.last() is some(own)
      and (own.found.size > 0 or own.rest is :over_budget) {
    out.text == old out.text + "\n"
  }

  // Nor is one lost without --brief.
  claim self is :brief or out.text.bytes.starts_with((old out.text).bytes)

  if out.suspects[start.suspects_size..] is [own] and @leaves_out(own) {
    out.text.truncate(start.text_size)
  } else if @has_verdict() or not is_last_sample {
    out.text.push('\n')
  }
}

// What comes between the reports and the verdict.
pub fn Listing.left_out_lines(self, by_sample: [Suspects]) -> Text {
  count = by_sample.count(own => @leaves_out(own))
  if count == 0 { return "" }
  "Left out: {count.with_noun("sample")} that can't end badly\n\n"
}

fn Listing.leaves_out(self, own: Suspects) -> Bool { self is :brief and own.is_all_clear() }
