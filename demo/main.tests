import system { FakeLog, FakeStdout }

test "the total survives both bad workers, and an overflow is refused" {
  var stdout = FakeStdout.new()
  code = with Console = edit stdout, Log = FakeLog.new() { main() }
  expect code == 0
  expect stdout.out.utf8_lossy() == """
    moduli: [241, 247, 251, 253, 255, 256]
    worked out: [44, 228, 210, 207, 208, 82]
    received: [44, 210, 207, 192, 82]
    total: 32338, missing: [1], wrong: [4]
    tripling it is refused: a number in -1200000..=1200000 could leave the protected range

    """
}
