import system { FakeLog, FakeStdout }
import ./readme { expect_in_readme }

const source: [u8] = embed "store.stet"

test "README.md shows this program, and just what it prints" {
  var stdout = FakeStdout.new()
  code = with Console = edit stdout, Log = FakeLog.new() { main() }
  expect code == 0
  expect_in_readme(source, stdout.out)
}
