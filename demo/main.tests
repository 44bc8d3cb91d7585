import system { FakeLog, FakeStdout }

test "the peers agree, except while one of them is behind" {
  var stdout = FakeStdout.new()
  code = with Console = edit stdout, Log = FakeLog.new() { main() }
  expect code == 0
  expect stdout.out.utf8_lossy().lines() == [
    "After the battle: Ann 7787e967069803ab, Bo 7787e967069803ab, in sync",
    "Only Ann has marched: Ann fd7748c691f4ce16, Bo 7787e967069803ab, DIVERGED",
    "Bo has caught up: Ann fd7748c691f4ce16, Bo fd7748c691f4ce16, in sync",
    "Unit 4 is Unit \{ x: 1, y: 2, health: 60 }",
    "Unit 1 is Unit \{ x: 4, y: 4, health: 30 }",
    "Unit 2 is Unit \{ x: 6, y: 4, health: 90 }",
  ]
}
