import system { FakeStdout }

test "the README's time loop leaves its fixed wall at 0" {
  var stdout = FakeStdout.new()
  code = with Console = edit stdout { main() }
  expect code == 0 and stdout.out.utf8_lossy() == "wall 0, center -3.839\n"
}
