// Examples of single pages, through the public interface.

import mergepage { Batch, Cursor, Entry, Order, Outcome, Position }
import ./helpers { Items, describe, items, page_of, without_ids }

fn entries(source: Str, keys: [Int]) -> Items { without_ids(items(source, keys)) }

fn open(source: Str, keys: [Int], order: Order = :ascending) -> Batch<Int, Text> {
  Batch.new(source, order, none, entries(source, keys), true)
}

fn ended(source: Str, keys: [Int], order: Order = :ascending) -> Batch<Int, Text> {
  Batch.new(source, order, none, entries(source, keys), false)
}

fn start(order: Order = :ascending) -> Cursor<Int> { Cursor.start(["a", "b", "c"], order) }

test "with nothing on hand, every source is asked for a whole page" {
  expect describe(start().next_page(List<Batch<Int, Text>>(), 3))
    == "partial: ; 3 of a from 0, 3 of b from 0, 3 of c from 0"
}

test "a source with no batch holds everything back" {
  expect describe(start().next_page([ended("a", [1, 2]), ended("c", [])], 2))
    == "partial: ; 2 of b from 0"
}

test "a full page moves the cursor past what it shows, and no further" {
  outcome = start().next_page([open("a", [1, 3, 5]), open("b", [2, 4]), open("c", [9])], 3)
  expect describe(outcome) == "full: a1 b2 a3"
  expect page_of(outcome).cursor.marks.map(mark => mark.position?.key) == [some(3), some(2), none]
}

test "a partial page asks first for the source that holds it up" {
  batches = [open("a", [1, 4]), open("b", [2]), open("c", [3, 5, 6])]
  expect describe(start().next_page(batches, 5)) == "partial: a1 b2; 3 of b from 1, 1 of a from 2"
}

test "an equal key waits for an earlier source, and not for a later one" {
  expect describe(start().next_page([open("a", [7]), ended("b", [7]), ended("c", [])], 2))
    == "partial: a7; 1 of a from 1"
  expect describe(start().next_page([ended("a", [7]), open("b", [7]), open("c", [7])], 2))
    == "full: a7 b7"
}

test "the same batches serve page after page, through a run of equal keys" {
  batches = [ended("c", [7]), ended("b", [7, 7, 8]), ended("a", [7, 7, 7])]
  var cursor = start(), seen = List<Text>()
  for _ in 0..5 {
    outcome = cursor.next_page(batches, 2)
    seen.push(describe(outcome))
    cursor = page_of(outcome).cursor
  }

  expect seen == ["full: a7 a7", "full: a7 b7", "full: b7 c7", "last: b8", "last: "]
}

test "a page that just fits the end is the last" {
  expect describe(start().next_page([ended("a", [1]), ended("b", [2]), ended("c", [])], 2))
    == "last: a1 b2"
}

test "newest first" {
  batches = [
    open("a", [9, 5], :descending),
    open("b", [9, 7, 1], :descending),
    ended("c", [], :descending),
  ]
  expect describe(start(:descending).next_page(batches, 5)) == "partial: a9 b9 b7 a5; 1 of a from 2"
}

test "the extreme keys and page size are ordinary" {
  (low, high) = (Int.min_value(), Int.max_value())
  batches = [ended("a", [high]), open("b", [low]), ended("c", [low])]
  expect describe(start().next_page(batches, high)) == "partial: b{low}; {high - 1} of b from 1"
}

test "an item that arrives late is shown without waiting for sources that have passed it" {
  cursor = page_of(start().next_page([open("a", [5]), ended("b", []), ended("c", [])], 1)).cursor
  expect describe(cursor.next_page([ended("b", [3, 6]), ended("c", [])], 2))
    == "partial: b3; 1 of a from 1"
}

test "no sources make one empty page" {
  cursor = Cursor<Int>.start([], :ascending)
  expect describe(cursor.next_page(List<Batch<Int, Text>>(), 1)) == "last: "
}

expect start().next_page([ended("d", [1])], 1) fails :unknown_source("d")
expect start().next_page([ended("a", [1], :descending)], 1) fails :wrong_order("a")

test "a batch is passed once the cursor is beyond its end" {
  first = open("a", [1])
  second =
    Batch.new("a", :ascending, Position { offset: 1, key: 1, id: "" }, entries("a", [2]), false)
  batches = [first, second, ended("b", []), ended("c", [])]
  cursor = page_of(start().next_page(batches, 2)).cursor
  expect batches.filter(batch => cursor.has_passed(batch)).map(batch => batch.entries)
    == [first.entries]
}

// By their offsets, 4 and 5 now seem to be among the three items that were shown.
test "a batch whose items have moved back behind the cursor is refused, and isn't passed" {
  others = [ended("b", []), ended("c", [])].list()
  cursor = page_of(start().next_page(others + [ended("a", [1, 2, 3, 4, 5])], 3)).cursor
  trimmed = ended("a", [4, 5])
  expect cursor.next_page(others + [trimmed], 3) fails :conflict("a")
  expect not cursor.has_passed(trimmed)
}

test "an item that's added within a batch on hand is missed, unless that batch is dropped" {
  others = [ended("b", []), ended("c", [])].list()
  kept = others + [ended("a", [1, 3])]
  cursor = page_of(start().next_page(kept, 1)).cursor
  expect describe(cursor.next_page(kept, 5)) == "last: a3"

  :partial(_, needs) = cursor.next_page(others, 5) else panic("a should be asked again")
  expect describe(cursor.next_page(others + [needs[0].answer(entries("a", [2, 3]), false)], 5))
    == "last: a2 a3"
}

test "by offset, an insert repeats an item or has the answer refused, and a delete skips one" {
  others = [ended("b", []), ended("c", [])].list()
  cursor = page_of(start().next_page(others + [ended("a", [3, 4, 5, 6])], 2)).cursor
  :partial(_, needs) = cursor.next_page(others, 5) else panic("a should be asked again")
  need = needs[0]

  repeating = need.answer(entries("a", [2, 3, 4, 5, 6])[need.offset()..], false)
  expect describe(cursor.next_page(others + [repeating], 5)) == "last: a4 a5 a6"
  expect need.answer(entries("a", [1, 2, 3, 4, 5, 6])[need.offset()..], false) fails :out_of_order(
    "a",
    0,
  )

  skipping = need.answer(entries("a", [4, 5, 6])[need.offset()..], false)
  expect describe(cursor.next_page(others + [skipping], 5)) == "last: a6"
}

test "polling from the last cursor finds what was added" {
  others = [ended("b", []), ended("c", [])].list()
  cursor = page_of(start().next_page(others + [ended("a", [1])], 5)).cursor
  :partial(_, needs) = cursor.next_page(others, 5) else panic("a should be asked again")
  expect describe(cursor.next_page(others + [needs[0].answer(entries("a", [1, 2]), false)], 5))
    == "last: a1 a2"
}

test "polling finds nothing until every batch is dropped, even one that hasn't been passed" {
  old_entries = [Entry { key: 1, id: "p", value: "p" }, Entry { key: 2, id: "q", value: "q" }]
  kept = Batch<Int, Text>.new("a", :ascending, none, old_entries, false)
  outcome = Cursor<Int>.start(["a"], :ascending, remembers: each(false, true)).next_page([kept], 2)
  expect describe(outcome) == "last: p q"

  cursor = page_of(outcome).cursor
  expect not cursor.has_passed(kept) and describe(cursor.next_page([kept], 2)) == "last: "

  :partial(_, needs) = cursor.next_page(List<Batch<Int, Text>>(), 2) else panic("a isn't on hand")
  expect needs.map(need => need.after) == [some(Position { offset: 2, key: 2, id: "q" })]
  added = needs[0].answer([Entry<Int, Text> { key: 3, id: "r", value: "r" }], false)
  expect describe(cursor.next_page([added], 2)) == "last: r"
}

test "a failure's message names its source" {
  expect "{mergepage.PageError.gap("a")}" == "items are missing before a batch from a"
  expect "{mergepage.BatchError.out_of_order("a", 2)}" == "entry 2 from a is out of order"
  expect "{mergepage.DuplicateSource { source: "a" }}" == "the source a is listed twice"
}

fn remembering(order: Order = :ascending) -> Cursor<Int> {
  Cursor.start(["a", "b", "c"], order, remembers: true)
}

fn remembered(outcome: Outcome<Int, Text>) -> List<mergepage.Next<Int>> {
  page_of(outcome).cursor.marks.map(mark => mark.next)
}

test "a full or partial page remembers each source's next key, or its end, or nothing" {
  batches = [open("a", [1, 2]), ended("b", [6, 9]), ended("c", [])]
  expect remembered(remembering().next_page(batches, each(2, 3))) == [:unknown, :key(6), :end]
  expect remembered(start().next_page(batches, each(2, 3))) == [:unknown, :unknown, :unknown]
}

test "a source that fills the page has its next key remembered, from whichever batch holds it" {
  others = [ended("b", [3]), ended("c", [])].list()
  after = Position { offset: 2, key: 2, id: "" }
  rest = Batch.new("a", :ascending, after, entries("a", [9, 10]), false)
  for own in [[ended("a", [1, 2, 9])].list(), [rest, open("a", [1, 2])].list()] {
    expect remembered(remembering().next_page(others + own, 2)) == [:key(9), :key(3), :end]
  }
}

test "a last page remembers nothing" {
  outcome = remembering().next_page([ended("a", [1]), ended("b", [2]), ended("c", [])], 2)
  expect outcome is :last(_) and page_of(outcome).cursor.remembers
  expect remembered(outcome) == [:unknown, :unknown, :unknown]
}

// This has shown a1 a2, and remembers nothing of a, key 6 for b and the end of c.
fn after_a2() -> Cursor<Int> {
  page_of(
    remembering().next_page([open("a", [1, 2]), ended("b", [6, 9]), ended("c", [])], 2)
  ).cursor
}

fn more_of_a(keys: [Int]) -> Batch<Int, Text> {
  Batch.new("a", :ascending, Position { offset: 2, key: 2, id: "" }, entries("a", keys), true)
}

test "a remembered end has no need, and a remembered key holds back only what it would precede" {
  expect describe(after_a2().next_page([more_of_a([])], 2))
    == "partial: ; 2 of a from 2, 2 of b from 0"
  expect describe(after_a2().next_page([more_of_a([5, 7])], 2)) == "partial: a5; 1 of b from 0"
  expect describe(after_a2().next_page([more_of_a([5, 6])], 2)) == "full: a5 a6"
}

test "a remembered key outlasts an empty batch that says there's more, and a remembered end doesn't" {
  standing = after_a2().next_page([more_of_a([3, 4]), open("b", [])], 2)
  expect describe(standing) == "full: a3 a4"
  expect remembered(standing) == [:unknown, :key(6), :end]

  reopened = after_a2().next_page([more_of_a([3, 4]), open("c", [])], 2)
  expect describe(reopened) == "partial: ; 2 of c from 0"
  expect remembered(reopened) == [:key(3), :key(6), :unknown]
}

test "a batch that holds an item or ends its source outranks what's remembered" {
  expect remembered(after_a2().next_page([ended("b", [])], 2)) == [:unknown, :end, :end]
  expect remembered(after_a2().next_page([open("b", [9]), open("c", [4])], 2))
    == [:unknown, :key(9), :key(4)]
}

// A b4 could still come before a5.
test "an item that was added ahead of a remembered key can leave the page partial again" {
  expect describe(after_a2().next_page([more_of_a([5, 7]), open("b", [3])], 2))
    == "partial: b3; 1 of b from 1"
}

test "a batch that the cursor has passed doesn't outrank a remembered end" {
  first = open("a", [1])
  batches = [first, ended("a", [1, 2]), ended("b", [3]), ended("c", [])]
  cursor = page_of(remembering().next_page(batches, 2)).cursor
  expect describe(cursor.next_page([first, ended("b", [3])], 2)) == "last: b3"
}

test "needs are in the order in which their sources could go on, if the feed remembers" {
  batches = [open("a", [1, 2, 9]), open("b", [3]), ended("c", [])]
  cursor = page_of(remembering().next_page(batches, 2)).cursor
  expect describe(cursor.next_page([open("c", [])], 2))
    == "partial: ; 2 of c from 0, 2 of b from 0, 2 of a from 2"
  expect describe(cursor.forget_all().next_page([open("c", [])], 2))
    == "partial: ; 2 of b from 0, 2 of c from 0, 2 of a from 2"
}

test "needs whose sources could go on with the same key are in the listed order" {
  order = each(Order.all)
  batches = ["a", "b", "c"].map(source => open(source, [5], order))
  cursor = page_of(remembering(order).next_page(batches, 1)).cursor
  expect describe(cursor.next_page(List<Batch<Int, Text>>(), 1))
    == "partial: ; 1 of a from 1, 1 of b from 0, 1 of c from 0"
}

test "a cursor can forget one source or all of them, and keeps its positions" {
  cursor = after_a2()
  expect cursor.forget("a") == cursor
  expect cursor.forget("b").marks.map(mark => mark.next) == [:unknown, :unknown, :end]
  expect cursor.forget("b").forget("c") == cursor.forget_all()
  expect cursor.forget_all().marks.map(mark => mark.position)
    == cursor.marks.map(mark => mark.position)
  expect cursor.forget("d") fails :unknown_source("d")
  expect start().forget("a") == start() and start().forget_all() == start()
}

test "later pages remember what was forgotten" {
  outcome =
    after_a2().forget_all().next_page([more_of_a([3, 4]), open("b", [6]), ended("c", [])], 2)
  expect remembered(outcome) == [:unknown, :key(6), :end]
}

test "batches that disagree only about the next key aren't refused" {
  batches = [open("a", [1, 2, 9]), open("a", [1, 2, 8, 9]), ended("b", []), ended("c", [])]
  expect remembered(remembering().next_page(batches, 2)) == [:key(9), :end, :end]
}
