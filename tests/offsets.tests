// Examples of feeds whose sources offer only an offset and a limit. As in a web handler, only a
// token is kept between pages.

import mergepage { Entry, Need, PageSize, SourceShifted }
import ./feed { Feed, Source }
import ./helpers { Items, items, need_after_a3, without_ids }

fn feed_of(take a: Items, page_size: PageSize = 3) -> Feed {
  Feed { ..Feed.of(Source { items: a, way: :checked }), page_size }
}

// What was asked for and sent for the latest page.
fn fetches(feed: Feed) -> List<Text> {
  feed.fetches.map(fetch => "{fetch.limit} from {fetch.from}: {fetch.sent}")
}

fn after_page_one(has_ids: Bool = true) -> Feed {
  var feed = feed_of(items("a", [1, 3, 5, 7]))
  feed.sources["b"] = Source { items: items("b", [2, 4]), way: :checked }
  if not has_ids {
    for name in ["a", "b"] {
      feed.sources[name].items = without_ids(feed.sources[name].items)
    }
  }

  expect feed.read_round() == "full: a1 b2 a3"
  feed
}

test "the item at the position is fetched again, and isn't shown again" {
  var feed = after_page_one(has_ids: each(true, false))
  expect fetches(feed) == ["3 from 0: a1 a3 a5", "3 from 0: b2 b4"]
  expect feed.read_round() == "last: b4 a5 a7"
  expect fetches(feed) == ["4 from 1: a3 a5 a7", "4 from 0: b2 b4"]
}

test "a source that has lost an item before its position is refused" {
  var feed = after_page_one(has_ids: each(true, false))
  _ = feed.sources["a"].items.remove(0)
  expect feed.read_round() fails SourceShifted { source: "a" }
  expect fetches(feed) == ["4 from 1: a5 a7"]
}

test "a source that has gained an item before its position is refused" {
  var feed = after_page_one()
  feed.sources["a"].items = items("a", [0, 1, 3, 5, 7])
  expect feed.read_round() fails SourceShifted { source: "a" }
  expect fetches(feed) == ["4 from 1: a1 a3 a5 a7"]
}

test "changes that leave the position's item at its offset are accepted" {
  var feed = after_page_one()
  feed.sources["a"].items = items("a", [2, 3, 6, 7])
  expect feed.read_round() == "last: b4 a6 a7"
  expect fetches(feed)[0] == "4 from 1: a3 a6 a7"
}

fn tied(ids: [Str]) -> Items { ids.map(id => Entry { key: 5, id, value: id }) }

test "a shift among equal keys is refused, and so is an answer with nothing in it" {
  var feed = feed_of(tied(["p", "q", "r", "s", "t"]))
  expect feed.read_round() == "full: p q r"

  feed.sources["a"].items = tied(["q", "r", "s", "t"])
  expect feed.read_round() fails SourceShifted { source: "a" }
  expect fetches(feed) == ["4 from 2: s t"]

  feed.sources["a"].items = tied(["s", "t"])
  expect feed.read_round() fails SourceShifted { source: "a" }
  expect fetches(feed) == ["4 from 2: "]
}

test "a shift among equal keys can't be seen without ids" {
  var feed = feed_of(without_ids(tied(["p", "q", "r", "s", "t"])))
  expect feed.read_round() == "full: p q r"
  _ = feed.sources["a"].items.remove(0)
  expect feed.read_round() == "last: t"
}

test "an item that comes back at the position's offset is taken for the one that was there" {
  var feed = feed_of(tied(["p", "q", "r"]), page_size: 2)
  expect feed.read_round() == "full: p q"
  feed.sources["a"].items = tied(["r", "q"])
  expect feed.read_round() == "last: "
}

test "an answer of just the repeated item ends its source, or brings the same need back" {
  var feed = feed_of(items("a", [1, 3]), page_size: 2)
  feed.sources["a"].knows_end = false
  expect feed.read_round() == "full: a1 a3"
  for _ in 0..2 {
    expect feed.read_round() == "partial: " and feed.take_page() == "partial: "
    expect fetches(feed) == ["3 from 1: a3"]
  }

  feed.sources["a"].knows_end = true
  expect feed.read_round() == "last: "
  expect fetches(feed) == ["3 from 1: a3"]
}

test "an empty source isn't taken to have shifted" {
  var feed = feed_of([])
  expect feed.read_round() == "last: "
  expect fetches(feed) == ["3 from 0: "]
}

test "an error counts the entries as they were handed over" {
  need = need_after_a3()
  expect need.checked_answer(items("a", [3, 7, 5]), false) fails :out_of_order("a", 2)
  expect need.checked_answer(items("a", [3, 1]), false) fails :out_of_order("a", 1)
  expect need.checked_answer(items("a", [3, 3]), false) fails :already_seen("a", 1)

  first_need = Need { ..need, after: none }
  expect first_need.checked_answer(items("a", [3, 7, 5]), false) fails :out_of_order("a", 2)
}

test "the first entry needs both the key and the id of the position" {
  (key, id) = each((4, "a3"), (3, "b3"), (3, ""))
  first = Entry { key, id, value: "" }
  expect need_after_a3().checked_answer([first], true) fails SourceShifted { source: "a" }
}

test "the largest page size can be read by offset" {
  var feed = after_page_one()
  feed.page_size = Int.max_value()
  expect feed.read_round() == "last: b4 a5 a7"
}

test "a forged offset is refused, and doesn't panic" {
  need = need_after_a3(offset: 0)
  expect need.checked_offset() == 0
  expect need.checked_answer(items("a", [3, 5]), true) fails SourceShifted { source: "a" }

  furthest = need_after_a3(offset: 1 << 56)
  expect furthest.checked_answer(items("a", [3]), true) succeeds
  expect furthest.checked_answer(items("a", [3, 5]), true) fails :offset_too_large("a")
}

expect "{SourceShifted { source: "a" }}" == "the source a has shifted since it was last fetched"
