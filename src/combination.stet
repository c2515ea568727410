// A combination as people read and type it: the flags that are on, with commas between them.

pub const all_off = "-"

pub data UnknownFlag { name: Text }

pub fn text(flags: [Bool], flag_names: [Text]) -> Text {
  var names = List<Str>()
  for flag, is_on in flags {
    if is_on { names.push(flag_names[flag]) }
  }

  if names.is_empty() { all_off } else { names.join(",") }
}

// Returns whether each flag is on.
pub fn parse(text: Str, flag_names: [Text]) -> List<Bool> {
  var flags = List.filled(flag_names.size, false)
  if text == all_off { return flags }
  for name in text.split(',') {
    flag = flag_names.find_where(known => known == name) else fail UnknownFlag { name }
    flags[flag] = true
  }

  flags
}

test "a combination lists the flags that are on" {
  expect parse("c,a", ["a", "b", "c"]) == [true, false, true]
  expect parse("-", ["a"]) == [false]
  expect parse("a,x", ["a"]) fails UnknownFlag { name: "x" }
}

test "a combination reads back from its text" (a: Bool, b: Bool, c: Bool) {
  expect parse(text([a, b, c], ["a", "b", "c"]), ["a", "b", "c"]) == [a, b, c]
}

// A combination, as claims speak of one. The one-pass machine has the flags in it by level, and the
// general one as they're declared.
pub spec data Combination { flags: List<Bool> }

pub spec fn Combination.is_on(self, place: Int) -> Bool { @flags.get(place) else false }

// For a caller that has no use for a claim about the combination that it traces.
pub inline fn untraced() -> ProofOnly<Combination> { proof_only(Combination { flags: [] }) }
