// The demonstration that's built into the command.
import ./bytecode { Program }
import ./parser
import ./samples { Sample }

const program_file: [u8] = embed "../demo/enrollment.txt"
const samples_file: [u8] = embed "../demo/samples.txt"

pub fn load() -> (Program, List<Sample>) {
  {
    program = parser.parse(program_file.utf8_lossy())
    people = samples.parse(samples_file.utf8_lossy(), program.inputs())
    (program, people)
  } catch _ {
    panic("the demonstration has a mistake")
  }
}
