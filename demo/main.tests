import system { FakeLog, FakeStdout }

test "the demo finds a street, a town, a region, a kind, a rise and a fall" {
  var stdout = FakeStdout.new()
  code = with Console = edit stdout, Log = FakeLog.new() { main() }
  expect code == 0
  expect stdout.out.utf8_lossy() == """
    By address, at a threshold of 20
      North > Ashby > Mill Lane: 42 of 42
      North > Ashby: 23 of 65
      South: 21 of 21
      remainder: 4
    In two lines, at a threshold of 24
      North > Ashby > Mill Lane: 42 of 42
      anywhere: 48 of 90
      remainder: 0
    With 25% or more, at a threshold of 23
      North > Ashby > Mill Lane: 42 of 42
      North > Ashby: 23 of 65
      anywhere: 25 of 90
      remainder: 0
    By address and kind, at a threshold of 20
      North > Ashby > Mill Lane, noise > music: 42 of 42
      North > Ashby, any kind: 23 of 65
      anywhere, roads > potholes: 20 of 28
      remainder: 5
    Up since last month, at a threshold of 10
      South: 21 against 1
      remainder: 69 against 64
    Down since last month, at a threshold of 10
      North > Ashby > High Street: 24 against 9
      remainder: 41 against 81

    """
}
