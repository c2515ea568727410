// What's printed for one sample.
import big { Nat }
import ./combination
import ./diagrams { Budget }
import ./tally { Tally }

pub fn write(name: Str, tally: Tally, flag_names: [Text], budget: Budget, print: fn(Str)) {
  combinations = counted(tally.total, "combination")
  if tally.unfinished.is_zero() {
    print("{name}: {tally.entries.size.with_noun("outcome")} in {combinations}")
    write_table(tally, "count", flag_names, print)
    return
  }

  print("{name}: INCOMPLETE, as the diagrams outgrew their budget of {budget.with_noun("node")}")
  if not tally.entries.is_empty() { write_table(tally, "at least", flag_names, print) }
  print("  Nothing is claimed about {with_commas(tally.unfinished)} of the {combinations}.")
}

fn write_table(tally: Tally, count_title: Str, flag_names: [Text], print: fn(Str)) {
  count_width = max(count_title.size, with_commas(tally.entries[0].count).size)
  var outcome_width = "outcome".size
  for entry in tally.entries { outcome_width = max(outcome_width, entry.outcome.size) }

  print("  {count_title.pad_start(count_width)}  {"outcome".pad_end(outcome_width)}  example")
  for entry in tally.entries {
    count = with_commas(entry.count).pad_start(count_width)
    example = combination.text(entry.example, flag_names)
    print("  {count}  {entry.outcome.pad_end(outcome_width)}  {example}")
  }
}

fn counted(count: Nat, noun: Str) -> Text {
  if count.to_u64() == 1 { "1 {noun}" } else { "{with_commas(count)} {noun}s" }
}

fn with_commas(count: Nat) -> Text { count.decimal().with_commas() }
