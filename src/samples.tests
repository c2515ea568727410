const input_names: List<Text> = ["age", "risk"]

test "inputs can be given in any order" {
  expect parse("# People\nann age=17 risk=-1\n\nbo risk=5 age=40", input_names)
    == [Sample { name: "ann", inputs: [17, -1] }, Sample { name: "bo", inputs: [40, 5] }]
}

fn refusal(text: Str) -> Text {
  _ = parse(text, input_names) catch mistake { return "{mistake.line}: {mistake.message}" }
  "accepted"
}

test "a bad sample is refused" {
  expect refusal("# Nobody") == "1: there are no samples"
  expect refusal("age=1 risk=2") == "1: 'age=1' isn't a name"
  expect refusal("ann age=1") == "1: 'risk' has no value"
  expect refusal("ann age=1 age=1 risk=2") == "1: 'age' is given twice"
  expect refusal("ann age=1 risk=2 height=3") == "1: the program has no input 'height'"
  expect refusal("ann age=old risk=2") == "1: 'old' isn't a 64-bit integer"
  expect refusal("ann age=1 risk=2\nann age=3 risk=4") == "2: there's already a sample 'ann'"
}
