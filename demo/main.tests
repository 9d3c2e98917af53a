import system { FakeLog, FakeStdout }

const transcript = """
  The facts don't fit in one message, and db has the most to tell.
    a message of 66 bytes
      db joined
      db: address = 10.0.0.1:5432
      db: role = primary
      db: load = 0%
      cache joined
    a message of 35 bytes
      cache: address = 10.0.0.2:6379
  db changes its load 99 times, and gives up its role.
    a message of 26 bytes
      db: load = 99%
      db: role is gone
  db restarts at a new address.
    a message of 32 bytes
      db restarted
      db: address is gone
      db: load is gone
      db: address = 10.0.0.9:5432
  """

test "web follows db through its changes and its restart" {
  var stdout = FakeStdout.new()
  code = with Console = edit stdout, Log = FakeLog.new() { main() }
  expect code == 0
  expect stdout.out.utf8_lossy() == "{transcript}\n"
}
