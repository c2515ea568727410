test "counts have commas between the thousands" (count: u64) {
  var text = ""
  add_with_commas(edit text, count)
  expect text == "{count}".with_commas()
}
