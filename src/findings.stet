// What comes of running some samples.
import ./suspects { Suspects }

// Each sample adds its report, its suspects or both, as the Goal says.
pub data Findings { text: Text = "", suspects: List<Suspects> = [] }

// A place in the findings, between one sample's and the next's.
pub data Mark { text_size: Size, suspects_size: Size }

pub fn Findings.mark(self) -> Mark {
  Mark { text_size: @text.size, suspects_size: @suspects.size }
}

pub fn Findings.truncate(edit self, mark: Mark) {
  @text.truncate(mark.text_size)
  @suspects.truncate(mark.suspects_size)
}

pub fn Findings.clear(edit self) {
  @text.clear()
  @suspects.clear()
}

// It keeps the list's memory for the next sample.
pub fn Findings.move_suspects_to(edit self, edit all: List<Suspects>) {
  for edit own in @suspects { all.push(replace(edit own, Suspects {})) }
  @suspects.clear()
}

pub fn Findings.extend(edit self, more: Findings) {
  @text.add(more.text)
  for own in more.suspects { @suspects.push(own) }
}
