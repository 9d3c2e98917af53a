import system { FakeLog, FakeStdout }

test "the first example prints what the README shows" {
  var stdout = FakeStdout.new()
  code = with Console = edit stdout, Log = FakeLog.new() { main() }
  expect code == 0
  expect stdout.out.utf8_lossy() == "db is at 10.0.0.1:5432\n"
}
