// What comes of running some samples.
import ./suspects { Suspects }

// The reports of some samples. Under a rollout, each sample also has its suspects.
pub data Findings { text: Text = "", suspects: List<Suspects> = [] }

// A place in the findings, between one sample's and the next's.
pub data Mark { text_size: Size, suspects_size: Size }

pub fn Findings.mark(self) -> Mark {
  Mark { text_size: @text.size, suspects_size: @suspects.size }
}

pub fn Findings.truncate(edit self, mark: Mark) {
  @text.truncate(mark.text_size)
  @suspects.truncate(mark.suspects_size)
}

pub fn Findings.extend(edit self, more: Findings) {
  @text.add(more.text)
  for own in more.suspects { @suspects.push(own) }
}

// Drops the last sample's report, which begins at `start`, if that sample can't end badly.
// Otherwise a blank line follows it.
pub fn Findings.abridge(edit self, start: Size) {
  require start <= @text.size

  // The earlier reports are left alone, and so are the suspects, which decide the verdict.
  claim @suspects == old @suspects
  claim @text.bytes.starts_with((old @text).bytes[..start])

  // A report is never lost if its sample has a bad example, or wasn't finished.
  claim if @suspects.last() is some(own) and (own.found.size > 0 or own.rest is :over_budget) {
    @text == old @text + "\n"
  }

  last = @suspects.last() else panic("under a rollout, each sample has suspects")
  if last.is_all_clear() { @text.truncate(start) } else { @text.push('\n') }
}
