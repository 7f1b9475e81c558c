import system { FakeLog, FakeStdout }

test "each scene of the demo ends as its title says" {
  var stdout = FakeStdout.new()
  code = with Console = edit stdout, Log = FakeLog.new() { main() }
  expect code == 0

  output = stdout.out.utf8_lossy()
  outcomes = output.lines().filter_map(line => line.strip_prefix("  controller: "))
  expect outcomes == [
    "open with 64-byte frames, sum8, xon_xoff escaping",
    "open with 256-byte frames, crc16, minimal escaping",
    "open with 256-byte frames, crc16, xon_xoff escaping",
    "failed: no frame size in common: this end has 64/256/1024, and the other has 32",
    "failed: both ends have 256 bytes with sum8 and xon_xoff escaping, "
      + "but one or the other forbids each combination",
    "failed: this end hears itself, so the cable is looped back",
  ]

  expect output.lines().filter_map(line => line.strip_prefix("  binary data "))
    == ["is lost", "arrives"]
}
