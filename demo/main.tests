import system { FakeStdout }

test "the demo's requests get these answers" {
  var stdout = FakeStdout.new()
  code = with Console = edit stdout { main() }
  expect code == 0
  output = stdout.out.utf8_lossy()
  too_early = "error: hen.size was read before it was initialized, in the cycle hen -> egg -> hen"
  expect output.lines().filter_map(line => line.strip_prefix("  = ")) == [
    "2",
    "items sold: 2",
    "5",
    "items sold: 5",
    too_early,
    too_early,
    "error: mall.sold is ambiguous: it could be till.sold or kiosk.sold",
  ]
}
