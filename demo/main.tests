import system { FakeLog, FakeStdout }

test "the demo finds a street, a town, a region and a kind" {
  var stdout = FakeStdout.new()
  code = with Console = edit stdout, Log = FakeLog.new() { main() }
  expect code == 0
  expect stdout.out.utf8_lossy() == """
    By address, at a threshold of 20
      North > Ashby > Mill Lane: 42 of 42
      North > Ashby: 23 of 65
      South: 21 of 21
      remainder: 4
    In two lines, at a threshold of 24
      North > Ashby > Mill Lane: 42 of 42
      anywhere: 48 of 90
      remainder: 0
    By address and kind, at a threshold of 20
      North > Ashby > Mill Lane, noise > music: 42 of 42
      North > Ashby, any kind: 23 of 65
      anywhere, roads > potholes: 20 of 28
      remainder: 5

    """
}
