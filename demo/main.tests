import system { FakeLog, FakeStdout }

test "the garbage is ignored, the server's jump is followed, and the door's time stays put" {
  var stdout = FakeStdout.new()
  code = with Console = edit stdout, Log = FakeLog.new() { main() }
  expect code == 0
  output = stdout.out.utf8_lossy()
  rows = output.lines().map(line => line.words().list().join(" "))
  expect rows.has("61 wild -80.8 ppm -0.6 ms 49.9 ms")
  expect rows.has("511 stepped -80.1 ppm -0.1 ms 28.3 ms")
  expect rows.count(row => row == "The door opened at 2027-01-15T08:45:00.000224344Z") == 2
}
