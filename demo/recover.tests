import system { FakeLog, FakeStdout }

const readme: [u8] = embed "../README.md"
const source: [u8] = embed "recover.stet"

test "a full peer takes the two parts that differ, and the one that grows has to wait" {
  var stdout = FakeStdout.new()
  code = with Console = edit stdout, Log = FakeLog.new() { main() }
  expect code == 0
  expect stdout.out.utf8_lossy().lines()
    == ["Bo took part 15", "Bo took part 9", "[9] had to wait", "true"]
}

test "README.md shows this program" {
  expect readme.contains(source.replace("import samebytes", "import game/samebytes"))
}
