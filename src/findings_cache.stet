// Many samples end in the very same way, and then the counting and writing needn't be done again.
import ./findings { Findings, Mark }

// The findings of one pass's recent samples, by what Pass.sign gave for each.
pub type FindingsCache { by_signature: Map<List<Int>, Findings> = Map(), bytes: Size = 0 }

const max_bytes = 1 << 21

pub fn FindingsCache.new() -> FindingsCache { FindingsCache {} }

pub fn FindingsCache.get(self, signature: [Int]) -> read Findings? { @by_signature.get(signature) }

// Keeps the findings from `start` on. If there's no room for them, it forgets all the others.
pub fn FindingsCache.remember(edit self, signature: [Int], findings: Findings, start: Mark) {
  text = findings.text[start.text_size..]
  suspects = findings.suspects[start.suspects_size..]
  bytes = text.size + 8 * signature.size + suspects.sum(own => own.found.sum(flags => flags.size))
  if bytes > max_bytes { return }
  if @bytes + bytes > max_bytes { (@by_signature, @bytes) = (Map(), 0) }
  @by_signature[signature] = Findings { text, suspects }
  @bytes += bytes
}
