import system { FakeLog, FakeStdout }

test "the demo's pet keeps its last mood when its card is refused" {
  var stdout = FakeStdout.new()
  with Console = edit stdout, Log = FakeLog.new() { main() }

  output = stdout.out.utf8_lossy()
  expect output.starts_with("visit 01  very lonely       punch [44]\n")
  expect output.contains("visit 39  rather proud      punch [23, 51, 54, 63]\n")
  expect output.contains("visit 40  rather smug       refused")
  expect output.contains("| 55 () 57 () () 60 () () () |\n")
  expect output.contains("The pet is still rather proud.\n")
}
