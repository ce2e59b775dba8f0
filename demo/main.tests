import system { FakeLog, FakeStdout }

// Of the 11,998 people who were ill, all recovered and all but the first five were infected.
test "the outbreak runs until everyone has recovered" {
  var stdout = FakeStdout.new()
  with Console = edit stdout { main() }
  expect stdout.out.utf8_lossy().ends_with("after 23991 events, and 2 people never caught it.\n")
}
