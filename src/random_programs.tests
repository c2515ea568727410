// For tests: programs with an input and six flags, whose jumps follow no structure.
import random { Rng }
import ./arithmetic { Operator }
import ./truth_tables { flag_count }

// With only a few, an instruction often reads what another wrote.
const registers: List<Text> = ["n", "x", "y", "z"]

// `backward` is the chance that a jump may go anywhere, and not just forward.
pub fn random_program(edit rng: Rng, backward: F64) -> Text {
  var text = "input n\n"
  for flag in 0..flag_count { text.add("flag f{flag}\n") }
  text.add("set x f0\nadd y f1 f2\nset z 2\n")

  size = rng.between(1, 30)
  for at in 0..size {
    earliest = if rng.chance(backward) { 0 } else { at + 1 }
    target = rng.between(earliest, size)
    text.add("at{at}:\n{instruction(edit rng, "at{target}")}\n")
  }

  text + "at{size}:\nreturn end x=x y={operand(edit rng)}\n"
}

fn instruction(edit rng: Rng, label: Str) -> Text {
  to = registers[rng.below(registers.size)]
  (a, b) = (operand(edit rng), operand(edit rng))
  match rng.below(30) {
    0 => "return early a={a} b={b}"
    1 => "jump {label}"
    2..=5 => "jump_if {a} {label}"
    6..=9 => "jump_unless {a} {label}"
    10..=11 => "set {to} {a}"
    12..=18 => "add {to} {to} {a}"
    else => "{Operator.all[rng.below(Operator.all.size)].name} {to} {a} {b}"
  }
}

fn operand(edit rng: Rng) -> Text {
  match rng.below(40) {
    0 => "{Int.max_value()}"
    1 => "{Int.min_value()}"
    2..=7 => "{rng.between(-3, 3)}"
    8..=21 => "f{rng.below(flag_count)}"
    else => registers[rng.below(registers.size)]
  }
}

// A service's rules, each of which tests one of two inputs and some flags, in one of several ways.
pub fn random_service(edit rng: Rng, flags: Size, rules: Size) -> Text {
  var text = "input a\ninput b\n"
  for flag in 0..flags { text.add("flag f{flag}\n") }
  text.add("set risk 60\nset factors 1\nset days 30\n")
  for rule in 0..rules {
    var tests: List<Text> = ["ge t {if rng.chance(0.5) { "a" } else { "b" }} {rng.below(70)}\n"]
    for _ in 0..rng.between(1, 2) {
      near = (rule * flags / rules + rng.below(3)) % flags
      flag = "f{if rng.chance(0.2) { rng.below(flags) } else { near }}"
      match rng.below(4) {
        0 => tests[0].add("both t t {flag}\n")
        1 => tests[0].add("either t t {flag}\n")
        2 => tests.push("jump_if {flag} after{rule}\n")
        else => tests.push("jump_unless {flag} after{rule}\n")
      }
    }

    tests[0].add("jump_unless t after{rule}\n")
    rng.shuffle(edit tests)
    text.add("{tests.join("")}{action(edit rng, rule)}\nafter{rule}:\n")
  }

  text + "div band risk 20\nreturn ok band=band factors=factors days=days\nrefuse:\nreturn no\n"
}

fn action(edit rng: Rng, rule: Int) -> Text {
  points = rng.between(1, 12)
  match rng.below(12) {
    0..=2 => "add risk risk {points}\nmin risk risk 100"
    3..=4 => "sub risk risk {points}\nmax risk risk 0"
    5 => "add risk risk {points}\nle t risk 100\njump_if t after{rule}\nset risk 100"
    6 => "add factors factors 1\nmin factors factors 4"
    7 => "sub factors factors 1\nmax factors factors 0"
    8 => "set days {points % 5}"
    9 => "div share days factors"
    10 => "gt t risk {70 + points}\njump_if t refuse"
    else => "gt t risk {70 + points}\njump_unless t after{rule}\nreturn risky factors=factors"
  }
}
