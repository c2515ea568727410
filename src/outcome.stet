import ./arithmetic { Fault }
import ./bytecode { Program }

// How a run ends.
pub type Outcome =
  | returned(kind: Size, fields: List<Int>)
  | faulted(fault: Fault, line: Int)
  | gave_up(line: Int)  // It came to one more backward jump than the limit allows.

pub fn Outcome.describe(self, program: Program) -> Text {
  match self {
    :returned(index, fields) => {
      kind = program.return_kinds[index]
      var text = copy kind.name
      for i, value in fields { text.add(" {kind.fields[i]}={value}") }
      text
    }
    :faulted(fault, line) => "fault: {fault.description} at line {line}"
    :gave_up(line) => "fault: too many backward jumps at line {line}"
  }
}
