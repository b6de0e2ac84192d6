import system { FakeLog, FakeStdout }

test "the demo prints the estimates, a refusal and three draws" {
  var stdout = FakeStdout.new()
  code = with Console = edit stdout, Log = FakeLog.new() { main() }
  expect code == 0
  expect stdout.out.utf8_lossy() == """
    north: 135.0 ± 0.0
    south: 90.0 ± 0.0
    east: 110.2 ± 6.6
    west: 64.8 ± 6.6
    No freedom left: north, south
    East and west add up to 175.0, not 180
    north 135.0, south 90.0, east 122.0, west 53.0
    north 135.0, south 90.0, east 100.0, west 75.0
    north 135.0, south 90.0, east 117.7, west 57.3

    """
}
