import system { FakeLog, FakeStdout }

test "the demo shows smoothing speeding up the counter" {
  var stdout = FakeStdout.new()
  code = with Console = edit stdout, Log = FakeLog.new() { main() }
  expect code == 0
  expect stdout.out.utf8_lossy() == """
    Filled: the slowest station takes 60 s, total idle 65 s
      1 ########.... 40 s  trim chicken, slice bread, mix sauce
      2 ############ 60 s  grill, wash salad, chop salad (sets the pace)
      3 ###########. 55 s  toast, assemble
      4 ####........ 20 s  wrap, take payment
    Smoothed: the slowest station takes 45 s, total idle 65 s
      1 ########.... 40 s  trim chicken, slice bread, mix sauce
      2 #########... 45 s  grill, wash salad (sets the pace)
      3 #########... 45 s  chop salad, toast
      4 #########... 45 s  assemble, wrap, take payment
    No line can do it with fewer than 3 stations.

    """
}
