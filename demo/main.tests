import system { FakeLog, FakeStdout }

test "the demo prints its report" {
  var stdout = FakeStdout.new()
  code = with Console = edit stdout, Log = FakeLog.new() { main() }
  expect code == 0
  expect stdout.out.utf8_lossy().trim_end() == """
    Grid: 12021 points, 312.5 apart
    Chance beyond the grid: at most 0.000000079
    Average year: 652,457 to 652,460
    Percentile 50: 596,875 to 607,188
    Percentile 90: 1,090,937 to 1,103,125
    Percentile 99.5: 1,756,875 to 1,770,938
    Average of the worst 0.5%: 1,948,534 to 1,962,932
    Cover of 500,000 above 500,000: 173,625 to 178,447
    Cover of 1,000,000 above 1,000,000: 33,910 to 35,683
    Cover of 1,000,000 above 2,000,000: 260 to 283
    """
}
