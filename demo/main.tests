import system { FakeLog, FakeStdout }

test "the scene reads as finished prose" {
  var stdout = FakeStdout.new()
  code = with Stdout = edit stdout, Log = FakeLog.new() { main() }
  expect code == 0
  expect stdout.out.utf8_lossy() == """
    **The Apothecary**
    There are an hourglass, a Oaxacan rug, and an herbal tonic here.

    An *enormous* owl watches you.

    You can go north or down.

    **The Cellar**
    There is an urn here.

    **The Crypt**
    The room is bare.


    """
}
