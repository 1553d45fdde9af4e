// Examples of feeds in which `a` offers only a "since" key, and sends the items with that key too.
// As in a web handler, only a token is kept between pages.

import ./helpers { Items, items, named, need_after_a3, without_ids }
import mergepage {
  AmbiguousRepeats, Batch, Cursor, Entry, Need, NoProgress, Order, PageSize, Position,
}

fn values(entries: [Entry<Int, Text>]) -> Text { entries.map(entry => entry.value).join(" ") }

// `a` sends up to `limit` entries at a time, and `sent` has its answers for the latest page.
data Feed {
  a: Items,
  b: Items? = none,
  order: Order = :ascending,
  remembers: Bool = false,
  limit: Size = 3,
  page_size: PageSize = 2,
  token: Text? = none,
  batches: List<Batch<Int, Text>> = [],
  sent: List<Text> = [],
}

fn Feed.cursor(self) -> Cursor<Int> {
  start =
    Cursor<Int>.start(["a", "b"].first_items(if @b is none { 1 } else { 2 }), @order, @remembers)
  if @token is some(token) { start.resume(token) } else { start }
}

fn Feed.fetch(edit self, need: Need<Int>) -> Batch<Int, Text> {
  if need.source == "b" and @b is some(b) {
    rest = b[need.offset()..]
    return need.answer(rest.first_items(need.amount), has_more: rest.size > need.amount)
  }

  rest = @a.filter(entry => {
    since = need.after?.key else return true
    if @order == :ascending { entry.key >= since } else { entry.key <= since }
  })

  @sent.push(values(rest.first_items(@limit)))
  need.inclusive_answer(rest.first_items(@limit), has_more: rest.size > @limit)
}

fn Feed.needs(self) -> List<Need<Int>> {
  if @cursor().next_page(@batches, @page_size) is :partial(_, needs) { needs } else { [] }
}

// Answers every need once. A partial page's batches are kept for the next round.
fn Feed.read_round(edit self) -> Text {
  if @batches.is_empty() { @sent.clear() }
  for need in @needs() {
    batch = @fetch(need)
    @batches.push(batch)
  }

  (kind, page) = match @cursor().next_page(@batches, @page_size) {
    :full(page) => ("full", page)
    :last(page) => ("last", page)
    :partial(page, _) => return "partial: {page.items.join(" ")}"
  }

  @token = page.cursor.token()
  @batches.clear()
  "{kind}: {page.items.join(" ")}"
}

fn after_page_one(remembers: Bool, has_ids: Bool = true) -> Feed {
  var feed = Feed { a: items("a", [1, 3, 5, 7]), b: items("b", [2, 4]), remembers }
  if not has_ids { feed.a = without_ids(feed.a) }
  expect feed.read_round() == "full: a1 b2" and feed.sent == ["a1 a3 a5"]
  feed
}

test "the item at the position is sent again, and isn't shown again" {
  var feed = after_page_one(remembers: each(false, true), has_ids: each(true, false))
  expect feed.read_round() == "full: a3 b4" and feed.sent == ["a1 a3 a5"]
  expect feed.cursor().marks[0].next == if feed.remembers { :key(5) } else { :unknown }
  expect feed.read_round() == "last: a5 a7" and feed.sent == ["a3 a5 a7"]
  expect feed.cursor().marks[0].position?.offset == 4
}

test "nothing is left out if no entry has the position's key" {
  var feed = after_page_one(remembers: each(false, true))
  _ = feed.a.remove(0)
  expect feed.read_round() == "full: a3 b4" and feed.sent == ["a3 a5 a7"]
  expect feed.read_round() == "last: a5 a7"
}

test "several entries may be repeats, and a need's amount counts only new ones" {
  var feed = Feed { a: named([("p", 1), ("q", 1), ("r", 2), ("s", 3)]) }
  expect feed.read_round() == "full: p q"
  expect feed.read_round() == "partial: r" and feed.sent == ["p q r"]

  after = Position { offset: 3, key: 2, id: "r" }
  expect feed.needs() == [Need { source: "a", order: :ascending, after, amount: 1 }]
  expect feed.read_round() == "last: r s" and feed.sent == ["p q r", "r s"]
}

test "an answer of just repeats is refused, or ends its source" {
  var feed = Feed { a: items("a", [1, 3, 5]) }
  expect feed.read_round() == "full: a1 a3"

  feed.limit = 1
  expect feed.read_round() fails NoProgress { source: "a" }
  expect feed.sent == ["a3"] and feed.needs() == [need_after_a3()]

  feed = Feed { ..feed, a: items("a", [1, 3]), batches: [] }
  expect feed.read_round() == "last: " and feed.sent == ["a3"]
}

test "an answer of just other items with the position's key is refused, as one that may go on" {
  others = named([("x", 3), ("y", 3)])
  expect need_after_a3().inclusive_answer(others, true) fails NoProgress { source: "a" }
  expect need_after_a3().inclusive_answer(others, false) fails AmbiguousRepeats { source: "a" }
}

test "an answer with no entries brings the same need back" {
  var feed = Feed { a: items("a", [1, 3, 5]) }
  expect feed.read_round() == "full: a1 a3"

  feed.limit = 0
  expect feed.read_round() == "partial: " and feed.needs() == [need_after_a3()]
}

test "the rest is checked as any batch is, and an error counts every entry" {
  need = need_after_a3()
  expect need.inclusive_answer(items("a", [1, 3, 5]), true) fails :out_of_order("a", 0)
  expect need.inclusive_answer(items("a", [3, 7, 5]), true) fails :out_of_order("a", 2)
  expect need.inclusive_answer(items("a", [3, 5, 3]), true) fails :out_of_order("a", 2)
  expect need.answer(items("a", [3, 5]), true) fails :already_seen("a", 0)

  two_repeats = named([("p", 3), ("a3", 3), ("r", 1)])
  expect need.inclusive_answer(two_repeats, true) fails :out_of_order("a", 2)

  new_tie = named([("a3", 3), ("r", 3), ("s", 7), ("t", 5)])
  expect need.inclusive_answer(new_tie, true) fails :out_of_order("a", 3)

  first_need = Need { ..need, after: none }
  expect first_need.inclusive_answer(items("a", [3, 7, 5]), true) fails :out_of_order("a", 2)

  furthest = need_after_a3(offset: 1 << 56)
  expect furthest.inclusive_answer(items("a", [3]), false) succeeds
  expect furthest.inclusive_answer(items("a", [3]), true) fails NoProgress { source: "a" }
  expect furthest.inclusive_answer(items("a", [3, 5]), true) fails :offset_too_large("a")
}

test "a descending feed can be read and then polled" {
  var feed = Feed { a: items("a", [9, 6, 2]), order: :descending, remembers: each(false, true) }
  expect feed.read_round() == "full: a9 a6"
  expect feed.read_round() == "last: a2" and feed.sent == ["a6 a2"]

  feed.a += items("a", [1])
  expect feed.read_round() == "last: a1" and feed.sent == ["a2 a1"]
}

// Page one ends among equal keys.
fn straddling(has_ids: Bool = true) -> Feed {
  var feed = Feed { a: named([("p", 1), ("q", 1), ("r", 1), ("s", 2)]), limit: 4 }
  if not has_ids { feed.a = without_ids(feed.a) }
  expect feed.read_round() == "full: p q"
  feed
}

test "equal keys that follow the position's own item aren't repeats" {
  var feed = straddling()
  expect feed.read_round() == "last: r s" and feed.sent == ["p q r s"]
}

test "polling finds an item that's added with the position's key" {
  var feed = Feed { a: named([("p", 1)]) }
  expect feed.read_round() == "last: p"

  feed.a += named([("q", 1)])
  expect feed.read_round() == "last: q" and feed.sent == ["p q"]
}

test "an answer that stops among equal keys skips none of them" {
  var feed = Feed { ..straddling(), limit: 0 }
  expect feed.read_round() == "partial: "

  feed.limit = each(1, 2)
  expect feed.read_round() fails NoProgress { source: "a" }

  feed.limit = 3
  expect feed.read_round() == "partial: r"
  expect feed.read_round() fails NoProgress { source: "a" }

  feed.limit = 4
  expect feed.read_round() == "last: r s"
}

test "equal keys that fill the source's limit are refused, and a longer answer goes on" {
  var feed = Feed { a: named([("p", 1), ("q", 1), ("r", 1), ("s", 2)]) }
  expect feed.read_round() == "full: p q"
  expect feed.read_round() == "partial: r" and feed.sent == ["p q r"]
  expect feed.needs().map(need => need.after?.id) == [some("r")]
  expect feed.read_round() fails NoProgress { source: "a" }

  feed.limit = 4
  expect feed.read_round() == "last: r s" and feed.sent == ["p q r", "p q r", "p q r s"]
}

test "equal keys are refused if the position's own item has gone from among them" {
  var feed = straddling()
  feed.a =
    each(named([("p", 1), ("r", 1), ("s", 2)]), named([("r", 1), ("s", 2)]), named([("r", 1)]))
  expect feed.read_round() fails AmbiguousRepeats { source: "a" }
}

test "equal keys without ids are ambiguous, once the answer goes past them" {
  var feed = Feed { ..straddling(has_ids: false), limit: 3 }
  expect feed.read_round() fails NoProgress { source: "a" }

  feed.limit = 4
  expect feed.read_round() fails AmbiguousRepeats { source: "a" }
}

test "without ids, the only item that's left with the position's key is taken for its own" {
  var feed = Feed { a: without_ids(named([("p", 1), ("q", 1), ("r", 2)])), page_size: 1 }
  expect feed.read_round() == "full: p"

  _ = feed.a.remove(0)
  expect feed.read_round() == "last: r" and feed.sent == ["q r"]
}

test "equal keys that change their order can be repeated or skipped" {
  var feed = straddling()
  feed.a = named([("r", 1), ("q", 1), ("p", 1), ("s", 2)])
  expect feed.read_round() == "last: p s"
}

test "equal keys that share the position's id are refused" {
  expect need_after_a3().inclusive_answer(items("a", [3, 3, 5]), true) fails AmbiguousRepeats {
    source: "a",
  }
}

test "an earlier item with no id isn't taken for the position's" {
  need = Need { ..need_after_a3(), after: Position { offset: 3, key: 3, id: "" } }
  expect need.inclusive_answer(named([("", 3), ("p", 3)]), true) fails NoProgress { source: "a" }
}

test "an answer that's both ambiguous and out of order is refused as out of order" {
  entries = named([("p", 3), ("r", 7), ("s", 5)])
  expect need_after_a3().inclusive_answer(entries, true) fails :out_of_order("a", 2)
}

expect "{AmbiguousRepeats { source: "a" }}"
  == "can't tell which entries with equal keys from a are repeats"

expect "{NoProgress { source: "a" }}" == "the answer from a is too short to get past its repeats"
