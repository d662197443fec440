import system { FakeLog, FakeStdout }

test "the demo shows smoothing speeding up the counter, and a crew of five going faster" {
  var stdout = FakeStdout.new()
  code = with Console = edit stdout, Log = FakeLog.new() { main() }
  expect code == 0
  expect stdout.out.utf8_lossy() == """
    Filled: the slowest station takes 60 s, total idle 65 s
      1 ########.... 40 s  trim chicken, slice bread, mix sauce
      2 ############ 60 s  grill, wash salad, chop salad (sets the pace)
      3 ###########. 55 s  toast, assemble
      4 ####........ 20 s  wrap, take payment
    Smoothed: the slowest station takes 45 s, total idle 65 s
      1 ########.... 40 s  trim chicken, slice bread, mix sauce
      2 #########... 45 s  grill, wash salad (sets the pace)
      3 #########... 45 s  chop salad, toast
      4 #########... 45 s  assemble, wrap, take payment
    No line can do it with fewer than 3 stations.
    A crew of 5: the slowest station takes 40 s, total idle 25 s
      1 #######..... 35 s  slice bread, trim chicken
      2 ########.... 40 s  toast, wash salad (sets the pace)
      3 ########.... 40 s  grill, mix sauce
      4 ########.... 40 s  chop salad, assemble
      5 ####........ 20 s  wrap, take payment
    No line for them can beat 40 s. Spare crew: 0.

    """
}
