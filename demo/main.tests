import system { FakeLog, FakeStdout }

test "each of the demo's expressions gets faster" {
  var stdout = FakeStdout.new()
  code = with Console = edit stdout, Log = FakeLog.new() { main() }
  expect code == 0
  printed = stdout.out.utf8_lossy()
  expect printed.lines().filter_map(line => line.strip_prefix("  after:  ")) == [
    "(((a + b) + (c + d)) + ((e + f) + (g + h))), ready at 3",
    "(A * ((B * C) * D)), ready at 13",
    "(((x + y) + z) + [big + offset]), ready at 5",
  ]
}
