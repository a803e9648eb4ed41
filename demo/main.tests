import system { FakeLog, FakeStdout }

test "billing's call to the gateway is the one that goes against the tiers" {
  var stdout = FakeStdout.new()
  code = with Console = edit stdout, Log = FakeLog.new() { main() }
  expect code == 0
  expect stdout.out.utf8_lossy().lines() == [
    "With no limit:",
    "  level 3: gateway",
    "  level 2: orders",
    "  level 1: search, billing",
    "  level 0: database",
    "  billing calling gateway costs 6",
    "  penalty 6, score 0.994",
    "In three levels:",
    "  level 2: gateway",
    "  level 1: orders, search",
    "  level 0: billing, database",
    "  billing calling database costs 30",
    "  billing calling gateway costs 6",
    "  penalty 36, score 0.962",
  ]
}
