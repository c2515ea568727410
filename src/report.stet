// What's printed for one sample, after its name.
//
// Each machine has its own way of sorting the rows and writing their cells. Keep them apart, since
// the tests check each against the other.
import big { Nat }
import ./combination
import ./diagrams { Budget }
import ./outcome { Outcome }
import ./setup { Setup }
import ./tally { Tally }
import ./weights { Example, Weight, flag_bits }

// The general machine's report.
pub fn add_tally(edit out: Text, setup: Setup, tally: Tally, budget: Budget) {
  combinations = setup.combinations
  flag_names = setup.program.flags
  var outcomes = List<Str>()
  for entry in tally.entries { outcomes.push(entry.outcome) }
  if tally.unfinished.is_zero() {
    return add_complete(
      edit out,
      combinations,
      outcomes,
      (edit cell, row) => cell.add(with_commas(tally.entries[row].count)),
      (edit cell, row) => cell.add(combination.text(tally.entries[row].example, flag_names)),
    )
  }

  out.add(": INCOMPLETE, as the diagrams outgrew their budget of {budget.with_noun("node")}\n")
  if not outcomes.is_empty() {
    add_table(
      edit out,
      "at least",
      outcomes,
      (edit cell, row) => cell.add(with_commas(tally.entries[row].count)),
      (edit cell, row) => cell.add(combination.text(tally.entries[row].example, flag_names)),
    )
  }

  out.add("  Nothing is claimed about {with_commas(tally.unfinished)} of the {combinations}.\n")
}

type Entry { outcome: Text, weight: Weight }

// The one-pass machine's report, which is always complete.
pub fn add_weights(edit out: Text, setup: Setup, found: Map<Outcome, Weight>) {
  var entries =
    found.map((outcome, weight) => { Entry { outcome: outcome.describe(setup.program), weight } })

  // Each ending's set was counted by itself, so this catches one that a bug has lost or doubled.
  if entries.sum(entry => entry.weight.count) != setup.total.to_u64() {
    panic("the counts don't add up")
  }

  entries.sort_with((a, b) => {
    a.weight.count > b.weight.count or (a.weight.count == b.weight.count and a.outcome < b.outcome)
  })

  var outcomes = List<Str>()
  for entry in entries { outcomes.push(entry.outcome) }
  add_complete(
    edit out,
    setup.combinations,
    outcomes,
    (edit cell, row) => add_with_commas(edit cell, entries[row].weight.count),
    (edit cell, row) => add_example(edit cell, setup, entries[row].weight.simplest),
  )
}

fn add_with_commas(edit out: Text, count: u64) {
  if count < 1000 { return out.add_u64(count) }
  add_with_commas(edit out, count / 1000)
  out.push(',')
  out.add_padded_u64(count % 1000, 3)
}

fn add_example(edit out: Text, setup: Setup, example: Example) {
  // The flags are listed as they're declared.
  var by_use = flag_bits(example), on = u64(0)
  while by_use != 0 {
    on |= u64(1) << setup.schedule.flags_by_first_use[by_use.trailing_zeros()]
    by_use &= by_use - 1
  }

  if on == 0 { out.add(combination.all_off) }
  while on != 0 {
    out.add(setup.program.flags[on.trailing_zeros()])
    on &= on - 1
    if on != 0 { out.push(',') }
  }
}

pub fn add_stats(edit out: Text, instructions: Int, nodes: Int) {
  out.add("  It took {instructions.with_noun("instruction")} and {nodes.with_noun("node")}.\n")
}

// The commonest outcome comes first. Each function adds a cell of the row with that number.
fn add_complete(
  edit out: Text,
  combinations: Str,
  outcomes: [Str],
  add_count: fn(edit Text, Size),
  add_example: fn(edit Text, Size),
) {
  out.add(": {outcomes.size.with_noun("outcome")} in {combinations}\n")
  add_table(edit out, "count", outcomes, add_count, add_example)
}

fn add_table(
  edit out: Text,
  count_title: Str,
  outcomes: [Str],
  add_count: fn(edit Text, Size),
  add_example: fn(edit Text, Size),
) {
  var count = ""
  add_count(edit count, 0)
  count_width = max(count_title.size, count.size)
  var outcome_width = "outcome".size
  for outcome in outcomes { outcome_width = max(outcome_width, outcome.size) }

  // Names are ASCII, so a cell's size is its width.
  spaces = " ".repeat(2 + max(count_width, outcome_width))
  add_cells(edit out, spaces, count_title, count_width, "outcome", outcome_width)
  out.add("example\n")
  for row, outcome in outcomes {
    count.clear()
    add_count(edit count, row)
    add_cells(edit out, spaces, count, count_width, outcome, outcome_width)
    add_example(edit out, row)
    out.push('\n')
  }
}

inline fn add_cells(
  edit out: Text,
  spaces: Str,
  count: Str,
  count_width: Size,
  outcome: Str,
  outcome_width: Size,
) {
  out.add(spaces[..2 + count_width - count.size])
  out.add("{count}  {outcome}")
  out.add(spaces[..2 + outcome_width - outcome.size])
}

fn with_commas(count: Nat) -> Text { count.decimal().with_commas() }
