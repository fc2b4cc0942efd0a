import system { FakeLog, FakeStdout }

test "the demo prints its report" {
  var stdout = FakeStdout.new()
  code = with Console = edit stdout, Log = FakeLog.new() { main() }
  expect code == 0
  expect stdout.out.utf8_lossy().trim_end() == """
    Grid: 12009 points, 312.5 apart
    Chance beyond the grid: at most 0.000000081
    Average year: 652,457 to 652,460
    Percentile 50: 596,875 to 607,188
    Percentile 90: 1,091,562 to 1,102,813
    Percentile 99.5: 1,757,187 to 1,770,313
    Average of the worst 0.5%: 1,948,789 to 1,962,604
    Cover of 500,000 above 500,000: 173,685 to 178,399
    Cover of 1,000,000 above 1,000,000: 33,958 to 35,624
    Cover of 1,000,000 above 2,000,000: 260 to 282
    """
}
