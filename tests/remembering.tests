// Examples of feeds that remember. As in a web handler, only a token is kept between pages, and
// only the first need is answered before asking again.

import codec
import mergepage { Batch, Cursor, Entry, Need, Order }
import ./helpers { Items, items }

// `rounds` describes each partial page on the way to the latest page. A source gives `surplus` more
// items than it's asked for.
data Feed {
  sources: Map<Text, Items> = Map(),
  order: Order = :ascending,
  remembers: Bool = true,
  is_by_offset: Bool = false,
  surplus: Size = 0,
  token: Text? = none,
  rounds: List<Text> = [],
  fetch_count: Int = 0,
}

fn Feed.put(edit self, source: Str, keys: [Int]) { @sources[source] = items(source, keys) }

fn Feed.cursor(self) -> Cursor<Int> {
  names = @sources.keys()
  start = Cursor<Int>.start(names.map(name => name[..]), @order, @remembers)
  if @token is some(token) { start.resume(token) } else { start }
}

fn Feed.remembered(self) -> List<mergepage.Next<Int>> { @cursor().marks.map(mark => mark.next) }

fn Feed.fetch(self, need: Need<Int>) -> Batch<Int, Text> {
  source = @sources[need.source]
  if @is_by_offset {
    (rest, limit) = (source[need.checked_offset()..], need.checked_amount())
    return need.checked_answer(rest.first_items(limit), has_more: rest.size > limit)
  }

  from = if need.after is some(after) {
    (source.find_where(entry => entry.id == after.id) else panic("no shown item is deleted")) + 1
  } else {
    0
  }

  limit = need.amount + @surplus
  need.answer(source[from..].first_items(limit), has_more: source.size > from + limit)
}

fn Feed.read_page(edit self) -> Text {
  cursor = @cursor()
  var batches = List<Batch<Int, Text>>()
  @rounds.clear()
  loop {
    (kind, page) = match cursor.next_page(batches, 2) {
      :full(page) => ("full", page)
      :last(page) => ("last", page)
      :partial(page, needs) => {
        wanted = needs.map(need => "{need.amount} of {need.source}").join(", ")
        @rounds.push("[{page.items.join(" ")}] {wanted}")
        @fetch_count += 1
        batches.push(@fetch(needs[0]))
        continue
      }
    }

    @token = page.cursor.token()
    return "{kind}: {page.items.join(" ")}"
  }
}

fn after_page_one(remembers: Bool = true, is_by_offset: Bool = false) -> Feed {
  var feed = Feed { remembers, is_by_offset }
  feed.put("a", [1, 2, 3, 4, 5, 7])
  feed.put("b", [6, 9])
  feed.put("c", [])
  expect feed.read_page() == "full: a1 a2" and feed.fetch_count == 3
  feed
}

test "a source isn't fetched again until its next item could be shown" {
  var feed = after_page_one(is_by_offset: each(false, true))
  expect feed.remembered() == [:unknown, :key(6), :end]
  expect feed.read_page() == "full: a3 a4"
  expect feed.rounds == ["[] 2 of a, 2 of b"]
  expect feed.read_page() == "full: a5 b6"
  expect feed.rounds == ["[] 2 of a, 2 of b", "[a5] 1 of b"]
  expect feed.read_page() == "last: a7 b9"
  expect feed.rounds == ["[] 2 of b, 2 of a", "[] 2 of a"]
  expect feed.fetch_count == 8
}

test "a feed that doesn't remember fetches every source for every page" {
  var feed = after_page_one(remembers: false)
  for page in ["full: a3 a4", "full: a5 b6", "last: a7 b9"] { expect feed.read_page() == page }
  expect feed.fetch_count == 12
}

test "a remembered item may have been deleted" {
  var feed = after_page_one()
  feed.put("b", [9])
  expect feed.read_page() == "full: a3 a4"
  expect feed.read_page() == "full: a5 a7"
  expect feed.read_page() == "last: b9"
  expect feed.rounds == ["[] 2 of b"]
}

test "an added item comes when its source is next fetched, which may be by polling" {
  var feed = after_page_one()
  feed.put("b", [3, 6, 9])
  feed.put("c", [3])
  for page in ["full: a3 a4", "full: b3 a5", "full: b6 a7", "last: b9"] {
    expect feed.read_page() == page
  }

  expect feed.read_page() == "last: c3"
  expect feed.rounds[0] == "[] 2 of c, 2 of a, 2 of b"
}

test "an added item comes in its place if its source is forgotten" {
  var feed = after_page_one()
  feed.put("c", [3])
  feed.token = feed.cursor().forget("c").token()
  expect feed.read_page() == "full: a3 c3"
  expect feed.rounds[0] == "[] 2 of c, 2 of a, 2 of b"
  expect feed.cursor().forget("d") fails :unknown_source("d")
}

test "a remembered end hides a source while another stays busy, until it's forgotten" {
  var feed = Feed {}, keys: List<Int> = [1, 2, 3]
  feed.put("a", keys)
  feed.put("b", [])
  expect feed.read_page() == "full: a1 a2"

  feed.put("b", [3])
  for key in 3..41 by 2 {
    keys += [key + 1, key + 2]
    feed.put("a", keys)
    expect feed.read_page() == "full: a{key} a{key + 1}"
  }

  feed.token = feed.cursor().forget("b").token()
  expect feed.read_page() == "last: b3 a41"
}

test "either kind of feed resumes the other's token" {
  var feed = Feed { ..after_page_one(), remembers: false }
  plain = feed.cursor().token()
  expect plain == codec.base64_url(
    `{"order":"ascending","marks":[{"source":"a","position":{"offset":2,"key":2,"id":"a2"}},{"source":"b"},{"source":"c"}]}`
  )

  expect feed.read_page() == "full: a3 a4"
  expect feed.rounds[0] == "[] 2 of a, 2 of b, 2 of c"

  feed = Feed { ..feed, remembers: true, token: plain }
  expect feed.read_page() == "full: a3 a4"
  expect feed.rounds[0] == "[] 2 of b, 2 of c, 2 of a"
}

test "a token that's edited to remember a key behind its position is refused" {
  feed = after_page_one()
  bytes = codec.from_base64_exact(feed.cursor().token(), codec.base64_url_safe) else panic("base64")
  token = codec.base64_url(bytes.utf8_lossy().replace(`"a2"}`, `"a2"},"next_key":1`))
  expect Feed { ..feed, remembers: each(true, false), token }.cursor() fails :malformed
}

fn descending_after_page_one(names: [Str]) -> Feed {
  var feed = Feed { order: :descending }
  for name in names {
    if name == "a" { feed.put(name, [9, 8, 5]) } else { feed.put(name, [5]) }
  }

  feed.sources["a"].push(Entry { key: 5, id: "another a5", value: "a5" })
  expect feed.read_page() == "full: a9 a8"
  feed
}

test "a remembered key doesn't hold back equal keys from a source that's listed earlier" {
  var feed = descending_after_page_one(["a", "b"])
  expect feed.read_page() == "full: a5 a5"
  expect feed.rounds == ["[] 2 of a, 2 of b"]
}

test "a remembered key holds back equal keys from a source that's listed later" {
  var feed = descending_after_page_one(["b", "a"])
  expect feed.read_page() == "full: b5 a5"
  expect feed.rounds == ["[] 2 of a, 2 of b", "[] 2 of b"]
}

test "an item that's fetched beyond the page is remembered" {
  var feed = Feed { surplus: 1 }
  feed.put("a", [1, 2, 9])
  feed.put("b", [3, 4, 5])
  expect feed.read_page() == "full: a1 a2"
  expect feed.remembered() == [:key(9), :key(3)]
  expect feed.read_page() == "full: b3 b4"
  expect feed.rounds == ["[] 2 of b, 2 of a"]
}
