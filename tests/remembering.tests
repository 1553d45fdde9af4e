// Examples of feeds that remember. As in a web handler, only a token is kept between pages, and
// only the first need is answered before asking again.

import codec
import mergepage { Entry, Next }
import ./feed { Feed, Source, Way }
import ./helpers { items }

fn Feed.put(edit self, source: Str, keys: [Int], way: Way = :starting_after, limit: Size? = none) {
  @sources[source] = Source { items: items(source, keys), way, limit }
}

fn Feed.remembered(self) -> List<Next<Int>> { @cursor().marks.map(mark => mark.next) }

fn after_page_one(remembers: Bool = true, way: Way = :starting_after) -> Feed {
  var feed = Feed { remembers }
  feed.put("a", [1, 2, 3, 4, 5, 7], way)
  feed.put("b", [6, 9], way)
  feed.put("c", [], way)
  expect feed.read_page() == "full: a1 a2" and feed.fetch_count == 3
  feed
}

test "a source isn't fetched again until its next item could be shown" {
  var feed = after_page_one(way: each(Way.starting_after, Way.checked))
  expect feed.remembered() == [:unknown, :key(6), :end]
  expect feed.read_page() == "full: a3 a4"
  expect feed.rounds == ["[] 2 of a, 2 of b"]
  expect feed.read_page() == "full: a5 b6"
  expect feed.rounds == ["[] 2 of a, 2 of b", "[a5] 1 of b"]
  expect feed.read_page() == "last: a7 b9"
  expect feed.rounds == ["[] 2 of b, 2 of a", "[] 2 of a"]
  expect feed.fetch_count == 8
}

test "a feed that doesn't remember fetches every source for every page" {
  var feed = after_page_one(remembers: false)
  for page in ["full: a3 a4", "full: a5 b6", "last: a7 b9"] { expect feed.read_page() == page }
  expect feed.fetch_count == 12
}

test "a remembered item may have been deleted" {
  var feed = after_page_one()
  feed.put("b", [9])
  expect feed.read_page() == "full: a3 a4"
  expect feed.read_page() == "full: a5 a7"
  expect feed.read_page() == "last: b9"
  expect feed.rounds == ["[] 2 of b"]
}

test "an added item comes when its source is next fetched, which may be by polling" {
  var feed = after_page_one()
  feed.put("b", [3, 6, 9])
  feed.put("c", [3])
  for page in ["full: a3 a4", "full: b3 a5", "full: b6 a7", "last: b9"] {
    expect feed.read_page() == page
  }

  expect feed.read_page() == "last: c3"
  expect feed.rounds[0] == "[] 2 of c, 2 of a, 2 of b"
}

test "an added item comes in its place if its source is forgotten" {
  var feed = after_page_one()
  feed.put("c", [3])
  feed.token = feed.cursor().forget("c").token()
  expect feed.read_page() == "full: a3 c3"
  expect feed.rounds[0] == "[] 2 of c, 2 of a, 2 of b"
  expect feed.cursor().forget("d") fails :unknown_source("d")
}

test "a remembered end hides a source while another stays busy, until it's forgotten" {
  var feed = Feed { remembers: true }, keys: List<Int> = [1, 2, 3]
  feed.put("a", keys)
  feed.put("b", [])
  expect feed.read_page() == "full: a1 a2"

  feed.put("b", [3])
  for key in 3..41 by 2 {
    keys += [key + 1, key + 2]
    feed.put("a", keys)
    expect feed.read_page() == "full: a{key} a{key + 1}"
  }

  feed.token = feed.cursor().forget("b").token()
  expect feed.read_page() == "last: b3 a41"
}

test "either kind of feed resumes the other's token" {
  var feed = Feed { ..after_page_one(), remembers: false }
  plain = feed.cursor().token()
  expect plain == codec.base64_url(
    `{"order":"ascending","marks":[{"source":"a","position":{"offset":2,"key":2,"id":"a2"}},{"source":"b"},{"source":"c"}]}`
  )

  expect feed.read_page() == "full: a3 a4"
  expect feed.rounds[0] == "[] 2 of a, 2 of b, 2 of c"

  feed = Feed { ..feed, remembers: true, token: plain }
  expect feed.read_page() == "full: a3 a4"
  expect feed.rounds[0] == "[] 2 of b, 2 of c, 2 of a"
}

test "a token that's edited to remember a key behind its position is refused" {
  feed = after_page_one()
  bytes = codec.from_base64_exact(feed.cursor().token(), codec.base64_url_safe) else panic("base64")
  token = codec.base64_url(bytes.utf8_lossy().replace(`"a2"}`, `"a2"},"next_key":1`))
  expect Feed { ..feed, remembers: each(true, false), token }.cursor() fails :malformed
}

fn descending_after_page_one(names: [Str]) -> Feed {
  var feed = Feed { order: :descending, remembers: true }
  for name in names {
    if name == "a" { feed.put(name, [9, 8, 5]) } else { feed.put(name, [5]) }
  }

  feed.sources["a"].items.push(Entry { key: 5, id: "another a5", value: "a5" })
  expect feed.read_page() == "full: a9 a8"
  feed
}

test "a remembered key doesn't hold back equal keys from a source that's listed earlier" {
  var feed = descending_after_page_one(["a", "b"])
  expect feed.read_page() == "full: a5 a5"
  expect feed.rounds == ["[] 2 of a, 2 of b"]
}

test "a remembered key holds back equal keys from a source that's listed later" {
  var feed = descending_after_page_one(["b", "a"])
  expect feed.read_page() == "full: b5 a5"
  expect feed.rounds == ["[] 2 of a, 2 of b", "[] 2 of b"]
}

test "an item that's fetched beyond the page is remembered" {
  var feed = Feed { remembers: true }
  feed.put("a", [1, 2, 9], limit: 3)
  feed.put("b", [3, 4, 5], limit: 3)
  expect feed.read_page() == "full: a1 a2"
  expect feed.remembered() == [:key(9), :key(3)]
  expect feed.read_page() == "full: b3 b4"
  expect feed.rounds == ["[] 2 of b, 2 of a"]
}
