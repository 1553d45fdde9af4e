// Examples of feeds in which `a` offers only a "since" key, and sends the items with that key too.
// As in a web handler, only a token is kept between pages.

import mergepage { AmbiguousRepeats, Need, NoProgress, Position }
import ./helpers { Items, items, named, need_after_a3, without_ids }
import ./feed { Feed, Source }
import ./helpers { Items, items, named, need_after_a3, without_ids }

fn feed_of(take a: Items, limit: Size = 3) -> Feed {
  Feed.of(Source { items: a, way: :inclusive, limit })
}

// The answers that `a` has sent for the latest page.
fn sent(feed: Feed) -> List<Text> {
  feed.fetches.filter(fetch => fetch.source == "a").map(fetch => fetch.sent)
}

fn after_page_one(remembers: Bool, has_ids: Bool = true) -> Feed {
  a = items("a", [1, 3, 5, 7])
  var feed = Feed { ..feed_of(if has_ids { a } else { without_ids(a) }), remembers }
  feed.sources["b"] = Source { items: items("b", [2, 4]), way: :unchecked_offset }
  expect feed.read_round() == "full: a1 b2" and sent(feed) == ["a1 a3 a5"]
  feed
}

test "the item at the position is sent again, and isn't shown again" {
  var feed = after_page_one(remembers: each(false, true), has_ids: each(true, false))
  expect feed.read_round() == "full: a3 b4" and sent(feed) == ["a1 a3 a5"]
  expect feed.cursor().marks[0].next == if feed.remembers { :key(5) } else { :unknown }
  expect feed.read_round() == "last: a5 a7" and sent(feed) == ["a3 a5 a7"]
  expect feed.cursor().marks[0].position?.offset == 4
}

test "nothing is left out if no entry has the position's key" {
  var feed = after_page_one(remembers: each(false, true))
  _ = feed.sources["a"].items.remove(0)
  expect feed.read_round() == "full: a3 b4" and sent(feed) == ["a3 a5 a7"]
  expect feed.read_round() == "last: a5 a7"
}

test "several entries may be repeats, and a need's amount counts only new ones" {
  var feed = feed_of(named([("p", 1), ("q", 1), ("r", 2), ("s", 3)]))
  expect feed.read_round() == "full: p q"
  expect feed.read_round() == "partial: r" and sent(feed) == ["p q r"]

  after = Position { offset: 3, key: 2, id: "r" }
  expect feed.needs() == [Need { source: "a", order: :ascending, after, amount: 1 }]
  expect feed.read_round() == "last: r s" and sent(feed) == ["p q r", "r s"]
}

test "an answer of just repeats is refused, or ends its source" {
  var feed = feed_of(items("a", [1, 3, 5]))
  expect feed.read_round() == "full: a1 a3"

  feed.sources["a"].limit = 1
  expect feed.read_round() fails NoProgress { source: "a" }
  expect sent(feed) == ["a3"] and feed.needs() == [need_after_a3()]

  feed.sources["a"].items = items("a", [1, 3])
  feed.batches.clear()
  expect feed.read_round() == "last: " and sent(feed) == ["a3"]
}

test "an answer of just other items with the position's key is refused, as one that may go on" {
  others = named([("x", 3), ("y", 3)])
  expect need_after_a3().inclusive_answer(others, true) fails NoProgress { source: "a" }
  expect need_after_a3().inclusive_answer(others, false) fails AmbiguousRepeats { source: "a" }
}

test "an answer with no entries brings the same need back" {
  var feed = feed_of(items("a", [1, 3, 5]))
  expect feed.read_round() == "full: a1 a3"

  feed.sources["a"].limit = 0
  expect feed.read_round() == "partial: " and feed.needs() == [need_after_a3()]
}

test "the rest is checked as any batch is, and an error counts every entry" {
  need = need_after_a3()
  expect need.inclusive_answer(items("a", [1, 3, 5]), true) fails :out_of_order("a", 0)
  expect need.inclusive_answer(items("a", [3, 7, 5]), true) fails :out_of_order("a", 2)
  expect need.inclusive_answer(items("a", [3, 5, 3]), true) fails :out_of_order("a", 2)
  expect need.answer(items("a", [3, 5]), true) fails :already_seen("a", 0)

  two_repeats = named([("p", 3), ("a3", 3), ("r", 1)])
  expect need.inclusive_answer(two_repeats, true) fails :out_of_order("a", 2)

  new_tie = named([("a3", 3), ("r", 3), ("s", 7), ("t", 5)])
  expect need.inclusive_answer(new_tie, true) fails :out_of_order("a", 3)

  first_need = Need { ..need, after: none }
  expect first_need.inclusive_answer(items("a", [3, 7, 5]), true) fails :out_of_order("a", 2)

  furthest = need_after_a3(offset: 1 << 56)
  expect furthest.inclusive_answer(items("a", [3]), false) succeeds
  expect furthest.inclusive_answer(items("a", [3]), true) fails NoProgress { source: "a" }
  expect furthest.inclusive_answer(items("a", [3, 5]), true) fails :offset_too_large("a")
}

test "a descending feed can be read and then polled" {
  var feed = Feed {
    ..feed_of(items("a", [9, 6, 2])),
    order: :descending,
    remembers: each(false, true),
  }

  expect feed.read_round() == "full: a9 a6"
  expect feed.read_round() == "last: a2" and sent(feed) == ["a6 a2"]

  feed.sources["a"].items += items("a", [1])
  expect feed.read_round() == "last: a1" and sent(feed) == ["a2 a1"]
}

// Page one ends among equal keys.
fn straddling(has_ids: Bool = true) -> Feed {
  a = named([("p", 1), ("q", 1), ("r", 1), ("s", 2)])
  var feed = feed_of(if has_ids { a } else { without_ids(a) }, limit: 4)
  expect feed.read_round() == "full: p q"
  feed
}

test "equal keys that follow the position's own item aren't repeats" {
  var feed = straddling()
  expect feed.read_round() == "last: r s" and sent(feed) == ["p q r s"]
}

test "polling finds an item that's added with the position's key" {
  var feed = feed_of(named([("p", 1)]))
  expect feed.read_round() == "last: p"

  feed.sources["a"].items += named([("q", 1)])
  expect feed.read_round() == "last: q" and sent(feed) == ["p q"]
}

test "an answer that stops among equal keys skips none of them" {
  var feed = straddling()
  feed.sources["a"].limit = 0
  expect feed.read_round() == "partial: "

  feed.sources["a"].limit = each(1, 2)
  expect feed.read_round() fails NoProgress { source: "a" }

  feed.sources["a"].limit = 3
  expect feed.read_round() == "partial: r"
  expect feed.read_round() fails NoProgress { source: "a" }

  feed.sources["a"].limit = 4
  expect feed.read_round() == "last: r s"
}

test "equal keys that fill the source's limit are refused, and a longer answer goes on" {
  var feed = feed_of(named([("p", 1), ("q", 1), ("r", 1), ("s", 2)]))
  expect feed.read_round() == "full: p q"
  expect feed.read_round() == "partial: r" and sent(feed) == ["p q r"]
  expect feed.needs().map(need => need.after?.id) == [some("r")]
  expect feed.read_round() fails NoProgress { source: "a" }

  feed.sources["a"].limit = 4
  expect feed.read_round() == "last: r s" and sent(feed) == ["p q r", "p q r", "p q r s"]
}

test "equal keys are refused if the position's own item has gone from among them" {
  var feed = straddling()
  feed.sources["a"].items =
    each(named([("p", 1), ("r", 1), ("s", 2)]), named([("r", 1), ("s", 2)]), named([("r", 1)]))
  expect feed.read_round() fails AmbiguousRepeats { source: "a" }
}

test "equal keys without ids are ambiguous, once the answer goes past them" {
  var feed = straddling(has_ids: false)
  feed.sources["a"].limit = 3
  expect feed.read_round() fails NoProgress { source: "a" }

  feed.sources["a"].limit = 4
  expect feed.read_round() fails AmbiguousRepeats { source: "a" }
}

test "without ids, the only item that's left with the position's key is taken for its own" {
  var feed = Feed { ..feed_of(without_ids(named([("p", 1), ("q", 1), ("r", 2)]))), page_size: 1 }
  expect feed.read_round() == "full: p"

  _ = feed.sources["a"].items.remove(0)
  expect feed.read_round() == "last: r" and sent(feed) == ["q r"]
}

test "equal keys that change their order can be repeated or skipped" {
  var feed = straddling()
  feed.sources["a"].items = named([("r", 1), ("q", 1), ("p", 1), ("s", 2)])
  expect feed.read_round() == "last: p s"
}

test "equal keys that share the position's id are refused" {
  expect need_after_a3().inclusive_answer(items("a", [3, 3, 5]), true) fails AmbiguousRepeats {
    source: "a",
  }
}

test "an earlier item with no id isn't taken for the position's" {
  need = Need { ..need_after_a3(), after: Position { offset: 3, key: 3, id: "" } }
  expect need.inclusive_answer(named([("", 3), ("p", 3)]), true) fails NoProgress { source: "a" }
}

test "a position with no id is passed once the answer reaches a later key or the end" {
  var feed = Feed { ..feed_of(named([("", 3), ("x", 3)])), page_size: 1 }
  expect feed.read_round() == "full: "
  expect feed.cursor().marks[0].position == Position { offset: 1, key: 3, id: "" }

  feed.page_size = 2
  var ending = copy feed
  expect ending.read_round() == "last: x" and sent(ending) == [" x"]

  feed.sources["a"].knows_end = false
  expect feed.read_round() fails NoProgress { source: "a" }

  feed.sources["a"].items += named([("y", 4)])
  expect feed.read_round() == "full: x y"
}

test "an answer that's both ambiguous and out of order is refused as out of order" {
  entries = named([("p", 3), ("r", 7), ("s", 5)])
  expect need_after_a3().inclusive_answer(entries, true) fails :out_of_order("a", 2)
}

expect "{AmbiguousRepeats { source: "a" }}"
  == "can't tell which entries with equal keys from a are repeats"

expect "{NoProgress { source: "a" }}" == "the answer from a is too short to get past its repeats"
