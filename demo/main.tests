import system { FakeLog, FakeStdout }

test "the demo follows the new name, and lists every port between its notices" {
  var stdout = FakeStdout.new()
  code = with Console = edit stdout, Log = FakeLog.new() { main() }
  output = stdout.out.utf8_lossy()
  expect code == 0 and output.ends_with("ready   leaf9#\n")
  expect output.count("reply   Gi1/0/") == 48 and output.count("keys    \" \"") == 2
  expect output.contains("notice  ") and not output.contains("More")
}
