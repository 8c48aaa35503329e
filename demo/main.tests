import system { FakeLog, FakeStdout }

test "the demo codes its interview and draws it" {
  var stdout = FakeStdout.new()
  code = with Console = edit stdout, Log = FakeLog.new() { main() }
  expect code == 0
  expect stdout.out.utf8_lossy() == """
    Accepted Person on another "Ada Lovelace"
    Accepted Work on another "night shift"
    Refused: the rules don't allow that overlap with 1 span
    Trimmed to "the silence was. After Ada Lovelace left, the"

    I first met Ada Lovelace on the night shift. She said the
                [Person----]        [Work-----]           [Q-
    machines were never the problem, the silence was. After Ada
    -Quote-----------------------------------------]        [P-
                                     [Isolation----------------
    Lovelace left, the night shift felt twice as long.
    -Person]           [Work-----]
    -Isolation-------]

    """
}
