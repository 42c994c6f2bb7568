import system { FakeLog, FakeStdout }

// What the demo prints, in the paragraphs that sum up each store's effect.
fn summaries() -> List<Text> {
  var stdout = FakeStdout.new()
  code = with Console = edit stdout, Log = FakeLog.new() { main() }
  expect code == 0
  var found = List<Text>()
  for paragraph in stdout.out.utf8_lossy().split_text("\n\n") {
    if paragraph.starts_with("The gap") { found.push(paragraph) }
  }

  found
}

test "the demo finds the 600 a week that was planted in its data" {
  expect summaries()[0].lines().first_items(2)
    == ["The gap is 600 a week, and 3598 in all.", "Its placebo rank is 1/12 (p = 0.083)."]
}

test "the demo finds the 8% that was planted for a store that's larger than all of its donors" {
  expect summaries()[1].lines().last_items(2)
    == ["Its placebo rank is 1/12 (p = 0.083).", "The lift is 8.1%."]
}
