// For tests: holds the text of a report to what the plain interpreter does. It shares no code with
// either machine, or with what counts their sets or writes their reports.
import ./alone
import ./bytecode { Program }
import ./causes { Causes }
import ./combination
import ./rollout { Rule }
import ./truth_tables { allows, flags_of }

pub data Row { count: Text, outcome: Text, example: List<Bool> }

pub fn rows_of(report: Str, program: Program) -> List<Row> {
  report.lines()[2..].filter(line => not line.starts_with("  Nothing is claimed")).map(line => {
    cells = line.split_text("  ").map(cell => cell.trim()).filter(cell => not cell.is_empty())
    [count, outcome, example] = cells else panic("a row has three cells")
    Row { count, outcome, example: combination.parse(example, program.flags) }
  })
}

// Runs each allowed combination alone, and expects a row for each outcome, in order.
pub fn expect_true_report(
  report: Str,
  program: Program,
  inputs: [Int],
  max_jumps: Size,
  rules: [Rule] = [],
) {
  members = List
    .filled_by(1 << program.flags.size, number => flags_of(number, program.flags.size))
    .filter(flags => allows(rules, flags))
    .group_by(flags => alone.run(program, inputs, flags, max_jumps).describe(program))
  expected = members.map((outcome, own) => (-own.size, outcome)).sorted()
  rows = rows_of(report, program)
  expect rows.map(row => (row.count, row.outcome))
    == expected.map(((count, outcome)) => ((-count).with_commas(), outcome))

  for row in rows {
    own = members[row.outcome]
    expect own.has(row.example)
    expect own.all(member => member.count(on => on) >= row.example.count(on => on))
  }
}

fn is_part_of(a: [Bool], b: [Bool]) -> Bool {
  List.filled_by(a.size, i => b[i] or not a[i]).all(ok => ok)
}

// `bad` has every allowed combination that ends badly for some sample.
pub fn expect_true_causes(causes: Causes, bad: [List<Bool>]) {
  distinct = Set.of(bad).keys()
  all = distinct.filter(
    flags => not distinct.any(other => other != flags and is_part_of(other, flags))
  )
  expect causes.found.all(cause => all.has(cause))
    and Set.of(causes.found).size == causes.found.size

  sizes = all.map(flags => flags.count(on => on)).sorted()
  expect causes.found.map(flags => flags.count(on => on)) == sizes[..causes.found.size]
  expect match causes.extent {
    :whole => causes.found.size == all.size <= 10
    :more => causes.found.size == 10 < all.size
    :over_budget => 1 <= causes.found.size <= 10
  }
}
