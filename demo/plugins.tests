import system { FakeStdout }

test "the plugin prints through the host, and a missing one is refused" {
  var stdout = FakeStdout.new()
  code = with Console = edit stdout { main() }
  expect code == 0
  expect stdout.out.utf8_lossy().lines()
    == ["hello, Ann", "hello, Bo", "in sys.load: the host refused: no plugin named chess"]
}
