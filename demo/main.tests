import system { FakeLog, FakeStdout }

test "both glasses look the same to the rider, and only changed words are written" {
  var stdout = FakeStdout.new()
  code = with Console = edit stdout, Log = FakeLog.new() { main() }
  expect code == 0

  printed = stdout.out.utf8_lossy()
  expect printed.count("   |_||_|      |_||_|   [left]\n     ||_|       _| _|   48 km/h") == 2
  expect printed.contains("48 km/h, 99%: write 1=f5 2=89\n")
  expect printed.count("    _||_       |   _\n   |_  _|      |_ |_|   25 km/h, 9%") == 2
  expect printed.count("    _||_\n   |_  _|               25 km/h, 9%") == 2
  expect printed.contains("with speed[1].g dead, 80 reads as 0\n")
  expect printed.ends_with("with speed[1].c dead, 61 reads as \"E1\"\n")
}
