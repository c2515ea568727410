import random { Rng }
import ./source

const input_names: List<Text> = ["a", "age", "risk"]

fn random_file(edit rng: Rng) -> Text {
  var text = if rng.chance(0.1) { "\u{feff}" } else { "" }
  for i in 0..rng.between(1, 6) {
    if rng.chance(0.2) { text.add("{blanks(edit rng)}# é=1\n\n") }
    if rng.chance(0.2) { text.add(blanks(edit rng)) }
    text.add("{if rng.chance(0.5) { "p" } else { "a_longer_name_" }}{i}")
    var names = copy input_names
    if rng.chance(0.3) { rng.shuffle(edit names) }
    for name in names {
      text.add("{blanks(edit rng)}{name}={random_number(edit rng)}")
    }

    text.add(["\n", "\r\n", " \n", "#x\n", " # a=1\n"][rng.below(5)])
  }

  if rng.chance(0.3) { _ = text.pop() }
  text
}

fn blanks(edit rng: Rng) -> Text { [" ", " ", "  ", "\t", "\u{c} \r"][rng.below(5)] }

fn random_number(edit rng: Rng) -> Text {
  match rng.below(12) {
    0 => "{Int.max_value()}"
    1 => "{Int.min_value()}"
    2 => "+{rng.below(10)}"
    3 => "0000000000000000000{rng.below(1000)}"
    4 => "999999999999999999"
    else => "{rng.between(-20, 200)}"
  }
}

fn plainly(text: Str) -> Roster? {
  Roster.of(samples.parse(text, input_names) catch _ { return none }, input_names.size)
}

test "a file is read as the plain parser reads it, wherever it's cut" (seed: u64, piece_bytes: u8) {
  var rng = random.new(seed)
  text = random_file(edit rng)
  expect plainly(text) is not none
  expect try_parse(text, input_names, piece_bytes) == plainly(text)
}

test "a damaged file is refused just when the plain parser refuses it" (seed: u64) {
  var rng = random.new(seed)
  original = random_file(edit rng)
  for _ in 0..50 {
    var bytes = copy original.bytes
    at = rng.below(bytes.size)
    match rng.below(5) {
      0 => bytes.truncate(at)
      1 => _ = bytes.remove(at)
      2 => bytes.insert(at, bytes[rng.below(bytes.size)])
      3 => bytes[at] = bytes[rng.below(bytes.size)]
      else => bytes[at] = u8(rng.below(256))
    }

    text = bytes.utf8_lossy()
    expect try_parse(text, input_names, rng.below(100)) == plainly(text)
  }
}

test "a name or an input that's given twice is refused, with the reason" {
  expect parse(
    "x a=1 age=2 risk=3\ny a=1 age=2 risk=3\nx a=1 age=2 risk=3",
    input_names,
  ) fails source.Mistake { line: 3, message: "there's already a sample 'x'" }
  expect parse("x age=1 a=2 age=3", input_names) fails source.Mistake {
    line: 1,
    message: "'age' is given twice",
  }
}

test "a sample reads back from its record" (people: List<(Text, Int, Int)>) {
  roster = Roster.of(people.map(((name, a, b)) => Sample { name, inputs: [a, b] }), 2)
  expect roster.count() == people.size
  var inputs = List<Int>()
  for index, (name, a, b) in people {
    expect roster.read(index, edit inputs) == name
    expect inputs == [a, b]
  }
}
