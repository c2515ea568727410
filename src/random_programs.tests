// For tests: programs with an input and six flags, whose jumps follow no structure.
import random { Rng }
import ./arithmetic { Operator }
import ./truth_tables { flag_count }

// With only a few, an instruction often reads what another wrote.
const registers: List<Text> = ["n", "x", "y", "z"]

// `backward` is the chance that a jump may go anywhere, and not just forward.
pub fn random_program(edit rng: Rng, backward: F64) -> Text {
  var text = "input n\n"
  for flag in 0..flag_count { text.add("flag f{flag}\n") }
  text.add("set x f0\nadd y f1 f2\nset z 2\n")

  size = rng.between(1, 30)
  for at in 0..size {
    earliest = if rng.chance(backward) { 0 } else { at + 1 }
    target = rng.between(earliest, size)
    text.add("at{at}:\n{instruction(edit rng, "at{target}")}\n")
  }

  text + "at{size}:\nreturn end x=x y={operand(edit rng)}\n"
}

fn instruction(edit rng: Rng, label: Str) -> Text {
  to = registers[rng.below(registers.size)]
  (a, b) = (operand(edit rng), operand(edit rng))
  match rng.below(30) {
    0 => "return early a={a} b={b}"
    1 => "jump {label}"
    2..=5 => "jump_if {a} {label}"
    6..=9 => "jump_unless {a} {label}"
    10..=11 => "set {to} {a}"
    12..=18 => "add {to} {to} {a}"
    else => "{Operator.all[rng.below(Operator.all.size)].name} {to} {a} {b}"
  }
}

fn operand(edit rng: Rng) -> Text {
  match rng.below(40) {
    0 => "{Int.max_value()}"
    1 => "{Int.min_value()}"
    2..=7 => "{rng.between(-3, 3)}"
    8..=21 => "f{rng.below(flag_count)}"
    else => registers[rng.below(registers.size)]
  }
}
