import system { FakeLog, FakeStdout }

test "the scene reads as finished prose" {
  var stdout = FakeStdout.new()
  code = with Stdout = edit stdout, Log = FakeLog.new() { main() }
  expect code == 0
  expect stdout.out.utf8_lossy() == """
    **The Apothecary**
    You can see an hourglass, a Oaxacan rug, and an herbal tonic.

    An *enormous* owl watches you.

    You can go north or down.

    """
}
