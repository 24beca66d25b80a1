import system { FakeLog, FakeStdout }

test "the demo prints the report that README.md shows" {
  var stdout = FakeStdout.new()
  _ = with Console = edit stdout, Log = FakeLog.new() { main() }
  expect stdout.out.utf8_lossy() == """
                  cured  not_cured  total
    keyhole         289         61    350
    open_surgery    273         77    350
    total           562        138    700

    Verdict: no evidence of an association (chi-square = 2.31, df = 1, p = 0.128)
    Warning: overall, cured is more common for keyhole than for open_surgery, but the strata show the opposite
    Odds ratio of cured, for keyhole against open_surgery: 1.34 (0.919 to 1.94)
      in large: 0.814 (0.471 to 1.40)
      in small: 0.481 (0.196 to 1.18)
      pooled across strata: 0.691 (0.437 to 1.09)
      no evidence that the strata differ (chi-square = 0.97, df = 1, p = 0.326)
    Within strata: no evidence of an association (chi-square = 2.43, df = 1, p = 0.119)

    """
}
