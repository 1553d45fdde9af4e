// Examples of what a page makes of batches that overlap, disagree or don't belong.

import mergepage { Batch, Cursor, Need, Position }
import ./helpers { named, needs_of, page_of, summary }

fn start(sources: [Str] = ["a"], remembers: Bool = false) -> Cursor<Int> {
  Cursor.start(sources, :ascending, remembers)
}

fn batch(rows: [(Str, Int)], after: Position<Int>? = none, source: Str = "a") -> Batch<Int, Text> {
  Batch.new(source, :ascending, after, named(rows), true)
}

fn after_p() -> Position<Int> { Position { offset: 1, key: 1, id: "p" } }

fn refusal(batches: [Batch<Int, Text>]) -> Text {
  _ = start().next_page(batches, 2) catch error { return "{error}" }
  panic("the batches were accepted")
}

test "each refusal of a page has its message" {
  expect refusal([batch([("p", 1)], source: "d")]) == "the cursor has no source called d"
  expect refusal([Batch.new("a", :descending, none, named([("p", 1)]), true)])
    == "a batch from a is sorted the other way from the cursor"
  expect refusal([batch([("p", 1)]), batch([("q", 1)])])
    == "a batch from a disagrees with the cursor or with another batch"
}

test "an answer that repeats its position's item has a message" {
  need = Need { source: "a", order: :ascending, after: after_p(), amount: 2 }
  _ = need.answer(named([("p", 1)]), true) catch error {
    expect "{error}" == "entry 0 from a is the one to resume after"
    return
  }

  panic("the answer was accepted")
}

test "an unknown source is refused first, and then each source in the cursor's order" {
  after_q = Position { offset: 2, key: 2, id: "q" }
  var batches = [batch([("r", 3)], after_q, "b"), batch([("p", 1)]), batch([("q", 1)])].list()
  expect start(["a", "b"]).next_page(batches, 2) fails :conflict("a")
  expect start(["b", "a"]).next_page(batches, 2) fails :gap("b")

  batches.push(batch([("p", 1)], source: "d"))
  expect start(["a", "b"]).next_page(batches, 2) fails :unknown_source("d")
  expect start(["b", "a"]).next_page(batches, 2) fails :unknown_source("d")
}

// The last row gets this value in place of its name.
fn valued(
  rows: [(Str, Int)],
  value: Str,
  after: Position<Int>?,
  has_more: Bool,
) -> Batch<Int, Text> {
  var entries = named(rows)
  entries[rows.size - 1].value = value
  Batch.new("a", :ascending, after, entries, has_more)
}

test "of two batches that start together, the earlier in the list gives an item's value" {
  batches = ["old", "new"].map(value => valued([("p", 1)], value, none, has_more: false))
  expect summary(start().next_page(batches, 2)) == "last: old"
}

test "the batch that starts earlier gives an item's value, wherever it is in the list" {
  batches = [
    valued([("q", 2)], "new", after_p(), has_more: true),
    valued([("p", 1), ("q", 2)], "old", none, has_more: true),
  ]

  expect summary(start().next_page(batches, 2)) == "full: p old"
}

test "the batch that starts earlier gives the key that's remembered, wherever it is in the list" {
  (earlier, later) = (batch([("p", 1), ("q", 2), ("s", 9)]), batch([("q", 2), ("r", 8)], after_p()))
  outcome = start(remembers: true).next_page(each([earlier, later], [later, earlier]), 2)
  expect summary(outcome) == "full: p q"
  expect page_of(outcome).cursor.marks[0].next == :key(9)
}

test "a batch behind the cursor is passed if its last key equals the cursor's, and not if it's later" {
  cursor = page_of(start().next_page([batch([("p", 1), ("q", 2), ("r", 2)])], 3)).cursor
  (equal, later) = (batch([("x", 2)]), batch([("x", 3)]))
  expect cursor.has_passed(equal)

  outcome = cursor.next_page([equal], 2)
  expect summary(outcome) == "partial: "
  expect needs_of(outcome).map(need => need.after)
    == [some(Position { offset: 3, key: 2, id: "r" })]
  expect cursor.next_page([later], 2) fails :conflict("a")
}
