// Reads sample inputs. Each line has a sample's name, and then a value for each of the inputs.
import ./source { Line, Mistake, quoted }

// The inputs are in the order that the program declares them.
pub data Sample { name: Text, inputs: List<Int> }

pub fn parse(text: Str, input_names: [Text]) -> List<Sample> {
  known = Set.of(input_names)
  var samples = List<Sample>(), names = Set<Text>()
  for line in source.lines(text) {
    name = line.name(line.words[0])
    if names.has(name) { fail line.mistake("there's already a sample {quoted(name)}") }
    names.add(name)

    given = assignments(line, known)
    inputs = input_names.map(input => {
      given.get(input) else fail line.mistake("{quoted(input)} has no value")
    })

    samples.push(Sample { name, inputs })
  }

  if samples.is_empty() { fail Mistake { line: 1, message: "there are no samples" } }
  samples
}

fn assignments(line: Line, known: Set<Text>) -> Map<Text, Int> {
  var given = Map<Text, Int>()
  for word in line.words[1..] {
    (input, value) = line.assignment(word)
    if not known.has(input) {
      fail line.mistake("the program has no input {quoted(input)}")
    }

    if given.has(input) { fail line.mistake("{quoted(input)} is given twice") }
    given[input] = line.integer(value)
  }

  given
}
