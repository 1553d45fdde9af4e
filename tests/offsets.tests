// Examples of feeds whose sources offer only an offset and a limit. As in a web handler, only a
// token is kept between pages.

import mergepage { Batch, Cursor, Entry, Need, PageSize, SourceShifted }
import ./helpers { Items, items, need_after_a3, without_ids }

// `fetches` describes those that were made for the latest page.
data Feed {
  sources: Map<Text, Items>,
  knows_end: Bool = true,
  token: Text? = none,
  fetches: List<Text> = [],
}

fn Feed.of(take a: Items) -> Feed { Feed { sources: Map.of_pairs([("a", a)]) } }

// Fetches as README.md says to.
fn Feed.fetch(edit self, need: Need<Int>) -> Batch<Int, Text> {
  source = @sources[need.source]
  (offset, amount) = (need.checked_offset(), need.checked_amount())
  rest = source[min(offset, source.size)..]
  entries = rest.first_items(amount)
  @fetches.push("{amount} from {offset}: {entries.map(entry => entry.value).join(" ")}")
  need.checked_answer(entries, has_more: rest.size > amount or not @knows_end)
}

fn Feed.read_page(edit self, size: PageSize) -> Text {
  names = @sources.keys()
  start = Cursor<Int>.start(names.map(name => name[..]), :ascending)
  cursor = if @token is some(token) { start.resume(token) } else { start }
  :partial(_, needs) = cursor.next_page(List<Batch<Int, Text>>(), size) else panic("no needs")
  @fetches.clear()
  (kind, page) = match cursor.next_page(needs.map(need => @fetch(need)), size) {
    :full(page) => ("full", page)
    :last(page) => ("last", page)
    :partial(page, _) => ("partial", page)
  }

  @token = page.cursor.token()
  "{kind}: {page.items.join(" ")}"
}

fn after_page_one(has_ids: Bool = true) -> Feed {
  var feed = Feed.of(items("a", [1, 3, 5, 7]))
  feed.sources["b"] = items("b", [2, 4])
  if not has_ids {
    for name in ["a", "b"] { feed.sources[name] = without_ids(feed.sources[name]) }
  }

  expect feed.read_page(3) == "full: a1 b2 a3"
  feed
}

test "the item at the position is fetched again, and isn't shown again" {
  var feed = after_page_one(has_ids: each(true, false))
  expect feed.fetches == ["3 from 0: a1 a3 a5", "3 from 0: b2 b4"]
  expect feed.read_page(3) == "last: b4 a5 a7"
  expect feed.fetches == ["4 from 1: a3 a5 a7", "4 from 0: b2 b4"]
}

test "a source that has lost an item before its position is refused" {
  var feed = after_page_one(has_ids: each(true, false))
  _ = feed.sources["a"].remove(0)
  expect feed.read_page(3) fails SourceShifted { source: "a" }
  expect feed.fetches == ["4 from 1: a5 a7"]
}

test "a source that has gained an item before its position is refused" {
  var feed = after_page_one()
  feed.sources["a"] = items("a", [0, 1, 3, 5, 7])
  expect feed.read_page(3) fails SourceShifted { source: "a" }
  expect feed.fetches == ["4 from 1: a1 a3 a5 a7"]
}

test "changes that leave the position's item at its offset are accepted" {
  var feed = after_page_one()
  feed.sources["a"] = items("a", [2, 3, 6, 7])
  expect feed.read_page(3) == "last: b4 a6 a7"
  expect feed.fetches[0] == "4 from 1: a3 a6 a7"
}

fn tied(ids: [Str]) -> Items { ids.map(id => Entry { key: 5, id, value: id }) }

test "a shift among equal keys is refused, and so is an answer with nothing in it" {
  var feed = Feed.of(tied(["p", "q", "r", "s", "t"]))
  expect feed.read_page(3) == "full: p q r"

  feed.sources["a"] = tied(["q", "r", "s", "t"])
  expect feed.read_page(3) fails SourceShifted { source: "a" }
  expect feed.fetches == ["4 from 2: s t"]

  feed.sources["a"] = tied(["s", "t"])
  expect feed.read_page(3) fails SourceShifted { source: "a" }
  expect feed.fetches == ["4 from 2: "]
}

test "a shift among equal keys can't be seen without ids" {
  var feed = Feed.of(without_ids(tied(["p", "q", "r", "s", "t"])))
  expect feed.read_page(3) == "full: p q r"
  _ = feed.sources["a"].remove(0)
  expect feed.read_page(3) == "last: t"
}

test "an item that comes back at the position's offset is taken for the one that was there" {
  var feed = Feed.of(tied(["p", "q", "r"]))
  expect feed.read_page(2) == "full: p q"
  feed.sources["a"] = tied(["r", "q"])
  expect feed.read_page(2) == "last: "
}

test "an answer of just the repeated item ends its source, or brings the same need back" {
  var feed = Feed { ..Feed.of(items("a", [1, 3])), knows_end: false }
  expect feed.read_page(2) == "full: a1 a3"
  for _ in 0..2 {
    expect feed.read_page(2) == "partial: "
    expect feed.fetches == ["3 from 1: a3"]
  }

  feed.knows_end = true
  expect feed.read_page(2) == "last: "
  expect feed.fetches == ["3 from 1: a3"]
}

test "an empty source isn't taken to have shifted" {
  var feed = Feed.of([])
  expect feed.read_page(3) == "last: "
  expect feed.fetches == ["3 from 0: "]
}

test "an error counts the entries as they were handed over" {
  need = need_after_a3()
  expect need.checked_answer(items("a", [3, 7, 5]), false) fails :out_of_order("a", 2)
  expect need.checked_answer(items("a", [3, 1]), false) fails :out_of_order("a", 1)
  expect need.checked_answer(items("a", [3, 3]), false) fails :already_seen("a", 1)

  first_need = Need { ..need, after: none }
  expect first_need.checked_answer(items("a", [3, 7, 5]), false) fails :out_of_order("a", 2)
}

test "the first entry needs both the key and the id of the position" {
  (key, id) = each((4, "a3"), (3, "b3"), (3, ""))
  first = Entry { key, id, value: "" }
  expect need_after_a3().checked_answer([first], true) fails SourceShifted { source: "a" }
}

test "the largest page size can be read by offset" {
  var feed = after_page_one()
  expect feed.read_page(Int.max_value()) == "last: b4 a5 a7"
}

test "a forged offset is refused, and doesn't panic" {
  need = need_after_a3(offset: 0)
  expect need.checked_offset() == 0
  expect need.checked_answer(items("a", [3, 5]), true) fails SourceShifted { source: "a" }

  furthest = need_after_a3(offset: 1 << 56)
  expect furthest.checked_answer(items("a", [3]), true) succeeds
  expect furthest.checked_answer(items("a", [3, 5]), true) fails :offset_too_large("a")
}

expect "{SourceShifted { source: "a" }}" == "the source a has shifted since it was last fetched"
