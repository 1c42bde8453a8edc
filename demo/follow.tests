import system { FakeStdout }

test "a game of hints keeps the margin of perfect play to its end" {
  var stdout = FakeStdout.new()
  code = with Console = edit stdout { main() }
  expect code == 0
  printed = stdout.out.utf8_lossy()
  expect printed.starts_with("black: win, with a margin from 7 to 7\n  plays b6\n")
  for line in printed.lines().filter(line => not line.starts_with("  plays")) {
    expect line == "black: win, with a margin from 7 to 7"
      or line == "white: loss, with a margin from -7 to -7"
  }
}
