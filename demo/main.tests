import system { FakeLog, FakeStdout }

test "the demo shows that preferring quick recipes hurts sourdough" {
  var stdout = FakeStdout.new()
  code = with Console = edit stdout, Log = FakeLog.new() { main() }
  page = stdout.out.utf8_lossy()
  expect code == 0
  expect page.starts_with("score = 1 * text_match + 17 * stars - 0.025 * minutes\n")
  expect page.contains("\"sourdough\" led with Country loaf, and now leads with Discard crackers.")
}
