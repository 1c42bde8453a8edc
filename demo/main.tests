import system { FakeStdout }

test "the demo marks the permanent discs, and its line reaches the best move's margin" {
  var stdout = FakeStdout.new()
  code = with Console = edit stdout { main() }
  expect code == 0
  printed = stdout.out.utf8_lossy()
  expect printed.contains("#xxxO..#\nxxxOOO.o\nxx#OX#Oo\nxOOXXOOo\n")
  expect printed.contains("each move:\n  b8 22\n")
  expect printed.ends_with("Black's margin is 22.\n")
}
