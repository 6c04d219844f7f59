import system { FakeStdout }

test "the demo prints what the README shows" {
  var stdout = FakeStdout.new()
  code = with Console = edit stdout { main() }
  expect code == 0
  expect stdout.out.utf8_lossy() == """
    central   -2: -1/12, -1: 4/3, 0: -5/2, 1: 4/3, 2: -1/12
    forward   0: -3/2, 1: 2, 2: -1/2
    your own  -1: -3/4, 0: 2/3, 3: 1/12
    refused   there are too few points for that derivative and order
    center    10.377
    grid            max error   order
    17x17           4.42e-2     -
    33x33           2.87e-3     3.95
    65x65           1.85e-4     3.96
    129x129         1.16e-5     3.99
    promised order 4: reached

    """
}
