import system { FakeLog, FakeStdout }

test "the tour shows each of its views" {
  var stdout = FakeStdout.new()
  code = with Console = edit stdout, Log = FakeLog.new() { main() }
  expect code == 0
  output = stdout.out.utf8_lossy()
  expect output.lines().filter_map(line => line.cut_text("(scale ").1)
    == ["0.12)", "0.30)", "0.30)", "0.24)", "0.36)", "0.25)"]
}
