// What may ship and what mustn't happen, as a file that README.md describes.
import big { Nat }
import ./bytecode { Flag, Operand, Program }
import ./combination { Combination }
import ./outcome { Outcome }
import ./source { Line, quoted }

pub data Setting { flag: Flag, is_on: Bool }

pub spec fn Setting.is_in(self, c: Combination) -> Bool { c.is_on(@flag) == @is_on }

// It rules out each combination that has all of these settings.
pub data Rule { settings: List<Setting> }

pub spec fn Rule.matches(self, c: Combination) -> Bool {
  every setting in @settings { setting.is_in(c) }
}

// The combination has all of these flags on, whatever else is.
pub spec fn has_all_on(c: Combination, flags: [Bool]) -> Bool {
  every flag, is_on in flags { c.is_on(flag) or not is_on }
}

pub fn Rule.against(flags: [Bool]) -> Rule {
  claim every c: Combination { result.matches(c) == has_all_on(c, flags) }

  var settings = List<Setting>()
  for flag, is_on in flags {
    if is_on { settings.push(Setting { flag, is_on }) }
  }

  Rule { settings }
}

pub spec fn is_allowed(rules: [Rule], c: Combination) -> Bool {
  every rule in rules { not rule.matches(c) }
}

// `bad_kinds` has positions in the program's `return_kinds`.
pub data Rollout { rules: List<Rule> = [], bad_kinds: Set<Size> = Set() }

pub fn Rollout.allows(self, flags: [Bool]) -> Bool {
  claim result == is_allowed(@rules, Combination { flags })

  @rules.all(rule => rule.settings.any(setting => flags[setting.flag] != setting.is_on))
}

pub fn Rollout.is_bad(self, outcome: Outcome) -> Bool {
  match outcome {
    :returned(kind, _) => @bad_kinds.has(kind)
    :faulted(_, _) | :gave_up(_) => true
  }
}

// Returns a program that does the same in each allowed combination, but has a number in place of
// any flag that a rule by itself holds on or off.
pub fn Rollout.simplified(self, program: Program) -> Program {
  var flags: List<Operand> = List.filled_by(program.flags.size, flag => :flag(flag))
  for rule in @rules {
    if rule.settings is [only] { flags[only.flag] = :number(Int(not only.is_on)) }
  }

  code = program.code.map(instruction => instruction.with_operands(operand => {
    if operand is :flag(flag) { flags[flag] } else { operand }
  }))

  Program { ..program, code }
}

// Returns enough nodes to tell apart all the allowed settings of the flags that the rules tie
// together, if the rollout is *narrow*, which means that's fewer than it would take with no rules.
// `total` is how many combinations are allowed.
pub fn Rollout.narrow_nodes(self, total: Nat, flag_count: Size) -> Size? {
  var named = Set<Flag>(), held = Set<Flag>()
  for rule in @rules {
    for setting in rule.settings { named.add(setting.flag) }
    if rule.settings is [only] { held.add(only.flag) }
  }

  tied = named.size - held.size
  nodes = total.shr(flag_count - named.size).mul(Nat.from_u64(u64(tied)))
  if 0 < nodes.bit_length() <= tied { Size.of(try nodes.to_u64()) } else { none }
}

pub fn parse(text: Str, program: Program) -> Rollout {
  var flags = Map<Text, Flag>(), kinds = Map<Text, Size>(), rollout = Rollout {}
  for flag, name in program.flags { flags[name] = flag }
  for index, kind in program.return_kinds { kinds[kind.name] = index }
  for line in source.lines(text) {
    match line.words {
      ["never", list] => rollout.rules.push(parse_rule(line, list, flags))
      ["bad", name] => {
        kind = kinds.get(name) else fail line.mistake("no return has the outcome {quoted(name)}")
        rollout.bad_kinds.add(kind)
      }
      ["never", ..] => fail line.mistake("expected 'never FLAGS', as in 'never a,b,!c'")
      ["bad", ..] => fail line.mistake("expected 'bad OUTCOME'")
      else => fail line.mistake("expected 'never' or 'bad', but found {quoted(line.words[0])}")
    }
  }

  rollout
}

fn parse_rule(line: Line, list: Str, flags: Map<Text, Flag>) -> Rule {
  var settings = List<Setting>(), seen = Set<Flag>()
  for word in list.split(',') {
    name = word.strip_prefix("!") else word
    flag = flags.get(name) else fail line.mistake("the program has no flag {quoted(name)}")
    if seen.has(flag) { fail line.mistake("{quoted(name)} is given twice") }
    seen.add(flag)
    settings.push(Setting { flag, is_on: not word.starts_with("!") })
  }

  Rule { settings }
}
