import system { FakeLog, FakeStdout }

test "the demo shows every event once, newest first" {
  var stdout = FakeStdout.new()
  code = with Console = edit stdout, Log = FakeLog.new() { main() }
  expect code == 0
  expect stdout.out.utf8_lossy().lines().filter(line => not line.contains("fetching")) == [
    "Page 1",
    "  17:00 Ann wrote: thanks!",
    "  16:00 Bo paid $120",
    "  15:00 Cy paid $80",
    "  15:00 Di paid $40",
    "Page 2",
    "  12:00 Bo wrote: approved",
    "  12:00 Cy wrote: looks good",
    "  12:00 Ann uploaded final.pdf",
    "  10:00 Ann uploaded draft.pdf",
    "Page 3",
    "  09:00 Ann wrote: draft coming",
    "  08:00 Bo paid a deposit",
  ]
}
