import random
import sim
import tasks
import ./alone
import ./diagrams { everything }
import ./parser
import ./random_programs { random_program }
import ./schedule { Schedule }
import ./together
import ./truth_tables { flags_of }

test "counts and examples agree with running each combination alone" (seed: u64, input: i8) {
  var rng = random.new(seed)
  program = parser.parse(random_program(edit rng, backward: 0.2))
  by_outcome = List
    .filled_by(64, number => flags_of(number))
    .group_by(flags => alone.run(program, [input], flags, 10).describe(program))

  tally = Tally.of(
    program,
    together.run(program, Schedule.of(program), [input], 10, 100_000),
    Nat.from_u64(64),
  )
  expect tally.unfinished.is_zero()
  expect tally.entries.map(entry => (-by_outcome[entry.outcome].size, entry.outcome))
    == by_outcome.map((outcome, members) => (-members.size, outcome)).sorted()

  for entry in tally.entries {
    members = by_outcome[entry.outcome]
    expect entry.count.to_u64() == u64(members.size)
    expect members.has(entry.example)
    expect members.all(member => member.count(on => on) >= entry.example.count(on => on))
  }
}

test "counts that don't add up are never reported" {
  program = parser.parse("flag a\nreturn ok")
  var found = together.run(program, Schedule.of(program), [], 0, 10)
  found.unfinished.push(everything)
  sim.allow_panics(1)
  expect tasks.isolated(() => Tally.of(program, found, Nat.from_u64(2)).entries.size) fails _
}
