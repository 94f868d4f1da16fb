import system { FakeStdout }

test "the demo rejects its one bad line, and learns the service's costs" {
  var stdout = FakeStdout.new()
  with Console = edit stdout { main() }
  expect stdout.out.utf8_lossy().lines().filter(line => not line.contains("bytes:")) == [
    `Rejected "garbled": bad_content`,
    "Accepted 2999 lines.",
    "A batch takes 21ms, and 4.9us for each byte.",  // A sleep rounds up to a whole millisecond.
  ]
}
