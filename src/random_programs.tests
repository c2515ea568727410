// For tests: generated programs of several kinds, and inputs, rules and limits to run them with.
import random { Rng }
import ./arithmetic { Operator }
import ./bytecode { Program }
import ./pool { Limits }
import ./rollout { Rule, Setting }
import ./truth_tables { flag_count }

// With only a few, an instruction often reads what another wrote.
const registers: List<Text> = ["n", "x", "y", "z"]

// It has an input and six flags, and its jumps follow no structure. `backward` is the chance that
// one may go anywhere, and not just forward.
pub fn random_program(edit rng: Rng, backward: F64) -> Text {
  var text = "input n\n"
  for flag in 0..flag_count { text.add("flag f{flag}\n") }
  text.add("set x f0\nadd y f1 f2\nset z 2\n")

  size = rng.between(1, 30)
  for at in 0..size {
    earliest = if rng.chance(backward) { 0 } else { at + 1 }
    target = rng.between(earliest, size)
    text.add("at{at}:\n{instruction(edit rng, "at{target}")}\n")
  }

  text + "at{size}:\nreturn end x=x y={operand(edit rng)}\n"
}

fn instruction(edit rng: Rng, label: Str) -> Text {
  to = registers[rng.below(registers.size)]
  (a, b) = (operand(edit rng), operand(edit rng))
  match rng.below(30) {
    0 => "return early a={a} b={b}"
    1 => "jump {label}"
    2..=5 => "jump_if {a} {label}"
    6..=9 => "jump_unless {a} {label}"
    10..=11 => "set {to} {a}"
    12..=18 => "add {to} {to} {a}"
    else => "{Operator.all[rng.below(Operator.all.size)].name} {to} {a} {b}"
  }
}

fn operand(edit rng: Rng) -> Text {
  match rng.below(40) {
    0 => "{Int.max_value()}"
    1 => "{Int.min_value()}"
    2..=7 => "{rng.between(-3, 3)}"
    8..=21 => "f{rng.below(flag_count)}"
    else => registers[rng.below(registers.size)]
  }
}

// A tree of choices, whose branches ask about the flags in different orders and share a few
// returns. So an outcome often has several examples that are equally simple. The returns are on
// both sides of the tree, and no combination jumps backward more than once.
pub fn random_choices(edit rng: Rng) -> Text {
  var text = ""
  for flag in 0..flag_count { text.add("flag f{flag}\n") }
  text.add("jump at1\nend0:\nreturn first\nend1:\nreturn second\n")
  for at in 1..8 {
    text.add("at{at}:\n{"set x 0\n".repeat(rng.below(4))}")
    if at < 4 {
      text.add("jump_if f{rng.below(flag_count)} at{2 * at}\njump at{2 * at + 1}\n")
      continue
    }

    for _ in 0..rng.between(1, 3) {
      text.add("jump_if f{rng.below(flag_count)} end{rng.below(4)}\n")
    }

    text.add("return neither\n")
  }

  text + "end2:\nreturn third\nend3:\nreturn fourth\n"
}

// A service's rules, each of which tests one of two inputs and some flags, in one of several ways.
pub fn random_service(edit rng: Rng, flags: Size, rules: Size) -> Text {
  var text = "input a\ninput b\n"
  for flag in 0..flags { text.add("flag f{flag}\n") }
  text.add("set risk 60\nset factors 1\nset days 30\n")
  for rule in 0..rules {
    var tests: List<Text> = ["ge t {if rng.chance(0.5) { "a" } else { "b" }} {rng.below(70)}\n"]
    for _ in 0..rng.between(1, 2) {
      near = (rule * flags / rules + rng.below(3)) % flags
      flag = "f{if rng.chance(0.2) { rng.below(flags) } else { near }}"
      match rng.below(4) {
        0 => tests[0].add("both t t {flag}\n")
        1 => tests[0].add("either t t {flag}\n")
        2 => tests.push("jump_if {flag} after{rule}\n")
        else => tests.push("jump_unless {flag} after{rule}\n")
      }
    }

    tests[0].add("jump_unless t after{rule}\n")
    rng.shuffle(edit tests)
    text.add("{tests.join("")}{action(edit rng, rule)}\nafter{rule}:\n")
  }

  text + "div band risk 20\nreturn ok band=band factors=factors days=days\nrefuse:\nreturn no\n"
}

fn action(edit rng: Rng, rule: Int) -> Text {
  points = rng.between(1, 12)
  match rng.below(12) {
    0..=2 => "add risk risk {points}\nmin risk risk 100"
    3..=4 => "sub risk risk {points}\nmax risk risk 0"
    5 => "add risk risk {points}\nle t risk 100\njump_if t after{rule}\nset risk 100"
    6 => "add factors factors 1\nmin factors factors 4"
    7 => "sub factors factors 1\nmax factors factors 0"
    8 => "set days {points % 5}"
    9 => "div share days factors"
    10 => "gt t risk {70 + points}\njump_if t refuse"
    else => "gt t risk {70 + points}\njump_unless t after{rule}\nreturn risky factors=factors"
  }
}

// Writes nested branches and loops, which go round as often as the flags and inputs say. Its
// numbers stay small, so that it can have many flags.
type Writer { flags: Size, inputs: Size, text: Text = "", labels: Size = 0 }

const variables = 5

pub fn random_loops(edit rng: Rng, flags: Size, inputs: Size) -> Text {
  var writer = Writer { flags, inputs }
  for flag in 0..flags { writer.line("flag f{flag}") }
  for input in 0..inputs { writer.line("input in{input}") }
  for i in 0..variables { writer.line("set v{i} {writer.given(edit rng)}") }
  writer.line("jump start\nleave:\nreturn left v=v0\nstart:")
  for _ in 0..2 {
    writer.block(edit rng, 1, "leave")
    writer.repeat(edit rng, 0)
  }

  writer.text + "return end a=v1 b=v2\n"
}

fn Writer.line(edit self, line: Str) { @text.add("{line}\n") }

fn Writer.label(edit self) -> Text {
  @labels += 1
  "l{@labels}"
}

fn Writer.given(self, edit rng: Rng) -> Text {
  if rng.chance(0.3) { "in{rng.below(@inputs)}" } else { "f{rng.below(@flags)}" }
}

fn Writer.operand(self, edit rng: Rng) -> Text {
  if rng.chance(0.6) { @given(edit rng) } else { "v{rng.below(variables)}" }
}

// `escape` is a label outside the block, to which it may jump.
fn Writer.block(edit self, edit rng: Rng, depth: Size, escape: Str) {
  for _ in 0..rng.between(1, 4) {
    (to, a, b) = ("v{rng.below(variables)}", @operand(edit rng), @operand(edit rng))
    match rng.below(if depth < 3 { 12 } else { 8 }) {
      0..=3 => @line("add {to} {to} {a}\nrem {to} {to} 4")
      4..=6 =>
        @line("{Operator.all[rng.below(Operator.all.size)].name} {to} {a} {b}\nrem {to} {to} 4")
      7 => @line("gt t {a} {b}\njump_if t {escape}")
      8 => @repeat(edit rng, depth)
      else => {
        (other, end) = (@label(), @label())
        @line("jump_unless {a} {other}")
        @block(edit rng, depth + 1, escape)
        @line("jump {end}\n{other}:")
        @block(edit rng, depth + 1, escape)
        @line("{end}:")
      }
    }
  }
}

// Some loops can also be entered in the middle.
fn Writer.repeat(edit self, edit rng: Rng, depth: Size) {
  (top, middle, end, left) = (@label(), @label(), @label(), "left{depth}")
  @line("add {left} {@operand(edit rng)} {@given(edit rng)}\nrem {left} {left} 4")
  if rng.chance(0.3) { @line("jump_if {@operand(edit rng)} {middle}") }
  @line("{top}:\nlt t {left} 0\njump_if t {end}\nsub {left} {left} 1")
  @block(edit rng, depth + 1, if rng.chance(0.5) { top } else { end })
  @line("{middle}:")
  @block(edit rng, depth + 1, if rng.chance(0.2) { "leave" } else { end })
  @line("jump {top}\n{end}:")
}

// Writes loops of fixed lengths, with branches that may have loops of their own, or a handler that
// jumps back. Each flag is tested in one place, so some combination always takes the longer side.
pub fn random_handlers(edit rng: Rng) -> Text {
  var writer = Writer { flags: 0, inputs: 0, text: "set way 0\n" }, handlers = ""
  for _ in 0..2 { writer.fixed_loop(edit rng, 0, edit handlers) }
  "{writer.text}return ok way=way\n{handlers}"
}

fn Writer.fixed_loop(edit self, edit rng: Rng, depth: Size, edit handlers: Text) {
  (top, left) = (@label(), "left{depth}")
  @line("set {left} {rng.between(1, 4)}\n{top}:")
  for _ in 0..rng.between(1, 3) {
    if @flags == flag_count { break }
    (other, done) = (@label(), @label())
    @line("le t {left} {rng.below(3)}\njump_if t {done}")
    @line("flag f{@flags}\njump_if f{@flags} {other}")
    @flags += 1
    for next in [other, done] {
      if depth < 2 and rng.chance(0.3) { @fixed_loop(edit rng, depth + 1, edit handlers) }
      handler = @label()
      handlers.add("{handler}:\nset way {rng.below(3)}\njump {done}\n")
      @line("jump {if rng.chance(0.7) { handler } else { done }}\n{next}:")
    }
  }

  @line("sub {left} {left} 1\njump_if {left} {top}")
}

// One of the first four kinds, with few enough flags to try every combination.
pub fn random_mixed(edit rng: Rng) -> Text {
  match rng.below(4) {
    0 => random_program(edit rng, backward: 0.1)
    1 => random_choices(edit rng)
    2 => random_loops(edit rng, flags: 7, inputs: 2)
    else => random_service(edit rng, flags: 8, rules: 40)
  }
}

// Each is between `low` and `high`, or is `scale` times that, to reach a service's thresholds.
pub fn random_inputs(
  edit rng: Rng,
  program: Program,
  low: Int = -1,
  high: Int = 3,
  scale: Int = 20,
) -> List<Int> {
  List.filled_by(program.input_count, _ => rng.between(low, high) * [1, scale][rng.below(2)])
}

// Limits so low that six flags are enough to make values large, and to have them freed.
pub fn low_limits(edit rng: Rng) -> Limits {
  Limits { small_nodes: rng.below(12), spare_nodes: rng.below(50), shared_nodes: rng.below(200) }
}

// Up to `most` rules, of up to four flags each. They may allow nothing.
pub fn random_rules(edit rng: Rng, flags: Size, most: Size) -> List<Rule> {
  List.filled_by(rng.between(0, most), _ => {
    var named = List.filled_by(flags, flag => flag)
    rng.shuffle(edit named)
    size = if rng.chance(0.1) { 1 } else { rng.between(2, 4) }
    Rule { settings: named.first_items(size).map(flag => Setting { flag, is_on: rng.chance(0.6) }) }
  })
}

// Nearly every combination gives a price of its own.
pub fn random_price(edit rng: Rng, flags: Size) -> Text {
  var text = "input price\n"
  for flag in 0..flags { text.add("flag f{flag}\n") }
  for rule in 0..flags + 4 {
    text.add("jump_unless f{if rule < flags { rule } else { rng.below(flags) }} after{rule}\n")
    text.add("mul price price {rng.between(800, 1200)}\ndiv price price 1000\nafter{rule}:\n")
  }

  text + "gt t price 1100000\njump_if t high\nreturn ok\nhigh:\nreturn high\n"
}

// Rules that allow at most one more combination than there are flags.
pub fn random_narrow_rules(edit rng: Rng, flags: Size) -> List<Rule> {
  var settings = List.filled_by(flags, flag => Setting { flag, is_on: rng.chance(0.8) })
  rng.shuffle(edit settings)
  opposites = settings.map(setting => Setting { ..setting, is_on: not setting.is_on })
  kind = rng.below(3)
  var rules = List<Rule>()
  for i, setting in settings {
    others = match kind {
      0 => settings[..i]                                                   // One at a time.
      1 => opposites[..i].last_items(1)                                    // In stages.
      else => opposites[if i + 3 < flags { i + 3 } else { i % 3 }..][..1]  // In three groups.
    }

    for other in others { rules.push(Rule { settings: [setting, other] }) }
  }

  rules
}
