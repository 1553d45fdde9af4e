import system { FakeLog, FakeStdout }

test "the demo shows every event once, newest first" {
  var stdout = FakeStdout.new()
  code = with Console = edit stdout, Log = FakeLog.new() { main() }
  expect code == 0
  expect stdout.out.utf8_lossy().lines().filter(line => not line.contains("fetching")) == [
    "Page 1",
    "  17:00 Ann wrote: thanks!",
    "  16:00 Bo paid $120",
    "  15:00 Cy paid $80",
    "  15:00 Di paid $40",
    "Page 2",
    "  12:00 Bo wrote: approved",
    "  12:00 Cy wrote: looks good",
    "  12:00 Ann uploaded final.pdf",
    "  10:00 Ann uploaded draft.pdf",
    "Page 3",
    "  09:00 Ann wrote: draft coming",
    "  08:00 Bo paid a deposit",
  ]
}

test "a token from before an upload was deleted is refused" {
  deleted = Event { id: 4, hour: 18, text: "Di uploaded a mistake" }
  start = Cursor<Int>.start(["comments", "uploads", "payments"], :descending)
  batches = [
    Batch.new("comments", :descending, none, entries_of(comments), false),
    Batch.new("uploads", :descending, none, entries_of([deleted] + uploads), false),
    Batch.new("payments", :descending, none, entries_of(payments), false),
  ]

  :full(page) = start.next_page(batches, 4) else panic("there's more than a page")
  with Console = FakeStdout.new() {
    expect load_page(page.cursor.token()) fails mergepage.SourceShifted { source: "uploads" }
  }
}

test "the demo doesn't fetch a source whose end it remembers" {
  var stdout = FakeStdout.new()
  _ = with Console = edit stdout, Log = FakeLog.new() { main() }
  (_, last_page) = stdout.out.utf8_lossy().cut_text("Page 3")
  fetches = (last_page else "").lines().filter(line => line.contains("fetching"))
  expect fetches == ["  (fetching 4 from comments)", "  (fetching 3 from payments)"]
}

test "the last page has a token, and polling from it asks every source" {
  with Console = FakeStdout.new() {
    var reply = load_page(none)
    while not reply.is_last { reply = load_page(reply.token) }

    earlier = Console.print.calls.size
    expect load_page(reply.token) == Reply { ..reply, events: [] }
    expect Console.print.calls.size == earlier + 3
  }
}
