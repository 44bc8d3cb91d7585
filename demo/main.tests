import system { FakeLog, FakeStdout }

test "the peers agree, except while one of them is behind" {
  var stdout = FakeStdout.new()
  code = with Console = edit stdout, Log = FakeLog.new() { main() }
  expect code == 0
  expect stdout.out.utf8_lossy().lines() == [
    "After the battle: Ann 85911d6a7a5826fa, Bo 85911d6a7a5826fa, in sync",
    "Only Ann has marched: Ann 840a96888e866bdb, Bo 85911d6a7a5826fa, DIVERGED",
    "Bo has caught up: Ann 840a96888e866bdb, Bo 840a96888e866bdb, in sync",
    "Unit 4 is Unit \{ x: 1, y: 2, health: 60 }",
    "Unit 1 is Unit \{ x: 4, y: 4, health: 30 }",
    "Unit 2 is Unit \{ x: 6, y: 4, health: 90 }",
  ]
}
