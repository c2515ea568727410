// What's printed for one sample, after its name.
import big { Nat }
import ./combination
import ./diagrams { Budget }
import ./tally { Tally }

// The commonest outcome comes first. Each function adds a cell of the row with that number.
pub fn add_complete(
  edit out: Text,
  combinations: Str,
  outcomes: [Str],
  add_count: fn(edit Text, Size),
  add_example: fn(edit Text, Size),
) {
  out.add(": {outcomes.size.with_noun("outcome")} in {combinations}\n")
  add_table(edit out, "count", outcomes, add_count, add_example)
}

pub fn add_tally(
  edit out: Text,
  tally: Tally,
  combinations: Str,
  flag_names: [Text],
  budget: Budget,
) {
  var outcomes = List<Str>()
  for entry in tally.entries { outcomes.push(entry.outcome) }
  if tally.unfinished.is_zero() {
    return add_complete(
      edit out,
      combinations,
      outcomes,
      (edit cell, row) => cell.add(with_commas(tally.entries[row].count)),
      (edit cell, row) => cell.add(combination.text(tally.entries[row].example, flag_names)),
    )
  }

  out.add(": INCOMPLETE, as the diagrams outgrew their budget of {budget.with_noun("node")}\n")
  if not outcomes.is_empty() {
    add_table(
      edit out,
      "at least",
      outcomes,
      (edit cell, row) => cell.add(with_commas(tally.entries[row].count)),
      (edit cell, row) => cell.add(combination.text(tally.entries[row].example, flag_names)),
    )
  }

  out.add("  Nothing is claimed about {with_commas(tally.unfinished)} of the {combinations}.\n")
}

pub fn add_stats(edit out: Text, instructions: Int, nodes: Int) {
  out.add("  It took {instructions.with_noun("instruction")} and {nodes.with_noun("node")}.\n")
}

fn add_table(
  edit out: Text,
  count_title: Str,
  outcomes: [Str],
  add_count: fn(edit Text, Size),
  add_example: fn(edit Text, Size),
) {
  var count = ""
  add_count(edit count, 0)
  count_width = max(count_title.size, count.size)
  var outcome_width = "outcome".size
  for outcome in outcomes { outcome_width = max(outcome_width, outcome.size) }

  // Names are ASCII, so a cell's size is its width.
  spaces = " ".repeat(2 + max(count_width, outcome_width))
  add_cells(edit out, spaces, count_title, count_width, "outcome", outcome_width)
  out.add("example\n")
  for row, outcome in outcomes {
    count.clear()
    add_count(edit count, row)
    add_cells(edit out, spaces, count, count_width, outcome, outcome_width)
    add_example(edit out, row)
    out.push('\n')
  }
}

inline fn add_cells(
  edit out: Text,
  spaces: Str,
  count: Str,
  count_width: Size,
  outcome: Str,
  outcome_width: Size,
) {
  out.add(spaces[..2 + count_width - count.size])
  out.add("{count}  {outcome}")
  out.add(spaces[..2 + outcome_width - outcome.size])
}

pub fn combinations_text(count: Nat, noun: Str) -> Text {
  if count.to_u64() == 1 { "1 {noun}" } else { "{with_commas(count)} {noun}s" }
}

fn with_commas(count: Nat) -> Text { count.decimal().with_commas() }
