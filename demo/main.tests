import system { FakeLog, FakeStdout }

test "the depot stays near its power limit through the rush" {
  var stdout = FakeStdout.new()
  code = with Console = edit stdout, Log = FakeLog.new() { main() }
  expect code == 0
  expect stdout.out.utf8_lossy() == """
    The limit is 6 units of power a tick, and a shift is 1000 ticks.
    shift            sorted  turned away  changeovers power a tick  debt at end
    night               340            0           43         2.33            0
    morning            1846            0          282         5.41           23
    rush               2442         1441          175         6.08          102
    afternoon          2001            1          233         5.37           19
    evening             393            0           49         2.34            0

    """
}
