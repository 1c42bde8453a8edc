import system { FakeStdout }

test "a move that's taken back keeps its margin, and there's none before it" {
  var stdout = FakeStdout.new()
  code = with Console = edit stdout { main() }
  expect code == 0
  expect stdout.out.utf8_lossy()
    == "e2 gives -7 to -7\nthere's no move to take back, since the analysis began here\n"
}
