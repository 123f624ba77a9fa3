import system { FakeLog, FakeStdout }

test "the demo's cleaned picture is nearer the scene, and has no holes" {
  var stdout = FakeStdout.new()
  code = with Console = edit stdout, Log = FakeLog.new() { main() }
  expect code == 0

  printed = stdout.out.utf8_lossy()
  (before, after) = printed.cut_text("Cleaned, with an error of 0.4")
  expect before.contains("with an error of 0.99")
  expect after is some(picture) and not picture.contains("??")
}
