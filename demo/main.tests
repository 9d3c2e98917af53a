import system { FakeLog, FakeStdout }

const transcript = """
  The facts don't fit in one message, and db has the most to tell.
    a message of 82 bytes
      db joined
      db: address = db-1.east.example.com:5432
      db: role = primary
      db: load = 0%
      cache joined
    a message of 53 bytes
      cache: address = cache-1.east.example.com:6379
  db changes its load 99 times, and gives up its role.
    a message of 28 bytes
      db: load = 99%
      db: role is gone
  db restarts at a new address.
    a message of 47 bytes
      db restarted
      db: address is gone
      db: load is gone
      db: address = db-9.east.example.com:5432
  """

test "web follows db through its changes and its restart" {
  var stdout = FakeStdout.new()
  code = with Console = edit stdout, Log = FakeLog.new() { main() }
  expect code == 0
  expect stdout.out.utf8_lossy() == "{transcript}\n"
}
