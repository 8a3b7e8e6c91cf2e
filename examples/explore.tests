import system { FakeLog, FakeStdout }
import ./readme

test "the example of explore prints what README.md shows" {
  var stdout = FakeStdout.new()
  code = with Console = edit stdout, Log = FakeLog.new() { main() }
  expect code == 0
  expect stdout.out.utf8_lossy() == readme.body_of("text output=examples/explore.stet")
}
