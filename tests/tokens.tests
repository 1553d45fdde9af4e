import codec
import json { Json }
import mergepage { Batch, Cursor, Entry, LossyKey, Next, Order, Page }
import ./helpers { page_of }

fn expect_round_trip<K: Ordered + Json + Copy + Owned>(key: K, id: Str) {
  for remembers in [false, true] {
    expect_round_trip_from(Cursor<K>.start(["a", "b"], :descending, remembers), key, id)
  }
}

// Shows one item of "a" and none of "b", and expects that cursor to survive as a token. If the feed
// remembers, it has a key for "a" and the end of "b".
fn expect_round_trip_from<K: Ordered + Json + Copy + Owned>(start: Cursor<K>, key: K, id: Str) {
  batches = [
    Batch.new("a", :descending, none, [Entry { key, id, value: 0 }, Entry { key, value: 1 }], true),
    Batch<K, Int>.new("b", :descending, none, [], false),
  ]

  :full(page) = start.next_page(batches, 1) else panic("the page should be full")
  token = page.cursor.token()
  expect page.cursor != start and start.resume(token) == page.cursor
  expect token.bytes.all(b => b.is_letter() or b.is_digit() or b is '-' | '_')
}

test "a token gives back its cursor" (number: Int, name: Text, time: Moment, score: F64, id: Text) {
  expect_round_trip(number, id)
  expect_round_trip((name, number), id)
  expect_round_trip(time, id)
  if not score.is_nan() { expect_round_trip(score, id) }
}

data Rank is Json, Ordered { score: Int, id: Int = 0 }
type Usd = Decimal(2)

test "a token gives back other types of key" (
  rank: Rank,
  price: Usd,
  wide: (u64, i128),
  bytes: List<u8>,
  path: List<Text>,
) {
  expect_round_trip(rank, "")
  expect_round_trip(price, "")
  expect_round_trip(wide, "")
  expect_round_trip(bytes, "")
  expect_round_trip(path, "")
}

fn start() -> Cursor<Int> { Cursor.start(["a", "b"], :ascending) }

// Tokens outlive a release in people's bookmarks, so this pins their form.
test "an old token can still be read" {
  text = `{"order":"ascending","marks":[{"source":"a","position":{"offset":2,"key":7,"id":"x"}},{"source":"b"}]}`
  token = codec.base64_url(text)
  expect start().resume(token).token() == token
  expect start().resume(codec.base64_url(text.replace(":2", ":-2"))) fails :malformed
  expect start().resume(codec.base64_url(text.replace(":7", ":true"))) fails :malformed
}

// A field that this version doesn't know might change where the cursor stands.
test "a token with an unknown field is refused, at any depth" {
  text = `{"order":"ascending","marks":[{"source":"a","position":{"offset":2,"key":7,"id":"x"}},{"source":"b"}]}`
  expect start().resume(codec.base64_url(text)) succeeds

  field = each(`"order"`, `"source"`, `"offset"`)
  extended = text.replace(field, `"skip":1,` + field)
  expect start().resume(codec.base64_url(extended)) fails :malformed
}

// If `id` had once been called `row`, an old token would resume from id 0.
test "a token with an unknown field inside its key is refused" {
  text = `{"order":"ascending","marks":[{"source":"a","position":{"offset":2,"key":{"score":5,"id":7},"id":""}}]}`
  by_rank = Cursor<Rank>.start(["a"], :ascending)
  expect by_rank.resume(codec.base64_url(text)).marks[0].position?.key == Rank { score: 5, id: 7 }
  expect by_rank.resume(codec.base64_url(text.replace(`"id":7`, `"row":7`))) fails :malformed
}

test "a token from another feed is refused" {
  expect start().resume(Cursor<Int>.start(["a"], :ascending).token()) fails :other_feed
  expect start().resume(Cursor<Int>.start(["b", "a"], :ascending).token()) fails :other_feed
  expect start().resume(Cursor<Int>.start(["a", "b"], :descending).token()) fails :other_feed
}

test "a token that's cut short is refused" {
  token = start().token()
  for size in 0..token.size { expect start().resume(token[..size]) fails :malformed }
}

expect start().resume("not a token!") fails :malformed

fn refusal(token: Str) -> Text {
  _ = Cursor<Int>.start(["a"], :ascending).resume(token) catch error { return "{error}" }
  panic("the token was accepted")
}

test "each refusal of a token has its message" {
  expect refusal("!") == "the page token can't be read"
  expect refusal(Cursor<Int>.start(["b"], :ascending).token())
    == "the page token is for other sources, or for the other order"
}

test "a forged token can't hold a NaN" {
  text =
    `{"order":"ascending","marks":[{"source":"a","position":{"offset":1,"key":"NaN","id":""}}]}`
  by_score = Cursor<F64>.start(["a"], :ascending)
  expect by_score.resume(codec.base64_url(text.replace("NaN", "Infinity"))) succeeds
  expect by_score.resume(codec.base64_url(text)) fails :malformed
}

// Source a has been shown up to key 7, and b not at all. Each gets these further fields.
fn token_with(a: Str, b: Str = "", order: Order = :ascending) -> Text {
  text = `{"order":"ORDER","marks":[{"source":"a","position":{"offset":2,"key":7,"id":"x"}A},{"source":"b"B}]}`
  codec.base64_url(text.replace("ORDER", order.name).replace("B}", b + "}").replace("A}", a + "}"))
}

fn remembering() -> Cursor<Int> { Cursor.start(["a", "b"], :ascending, remembers: true) }

test "a token that remembers has a pinned form too" {
  token = token_with(`,"next_key":8`, `,"has_ended":true`)
  expect remembering().resume(token).marks.map(mark => mark.next) == [:key(8), :end]
  expect remembering().resume(token).token() == token
}

test "a token may say that a source hasn't ended, though none that's made does" {
  (field, next) = each(("", Next<Int>.unknown), (`,"next_key":8`, Next<Int>.key(8)))
  text = `{"order":"ascending","marks":[{"source":"a"` + field + `,"has_ended":false}]}`
  cursor = Cursor<Int>.start(["a"], :ascending, remembers: true).resume(codec.base64_url(text))
  expect cursor.marks[0].position is none and cursor.marks[0].next == next
  expect cursor.token() == codec.base64_url(text.replace(`,"has_ended":false`, ""))
}

test "no token changes whether a feed remembers" {
  (plain, token) = (token_with(""), token_with(`,"next_key":8`, `,"has_ended":true`))
  expect start().resume(token) == start().resume(plain) and not start().resume(token).remembers
  expect start().resume(token).token() == plain
  expect remembering().resume(plain).remembers and remembering().resume(plain).token() == plain

  // What the resuming cursor remembers is no part of the result.
  expect remembering().resume(token).resume(plain) == remembering().resume(plain)
}

test "any feed refuses a key beside an end, and a key or an end that's invalid" {
  feed = each(start(), remembering())
  fields = each(
    `,"next_key":8,"has_ended":true`,
    `,"next_key":"8"`,
    `,"next_key":8.5`,
    `,"next_key":null`,
    `,"has_ended":1`,
  )

  expect feed.resume(token_with(fields)) fails :malformed
  expect feed.resume(token_with("", fields)) fails :malformed
}

test "any feed refuses a remembered key that precedes its own position's" {
  (order, earlier, later) = each((Order.ascending, 6, 8), (Order.descending, 8, 6))
  feed = Cursor<Int>.start(["a", "b"], order, remembers: each(false, true))
  expect feed.resume(token_with(`,"next_key":` + "{earlier}", order: order)) fails :malformed
  expect feed.resume(token_with(`,"next_key":7`, order: order)) succeeds
  expect feed.resume(token_with(`,"next_key":` + "{later}", order: order)) succeeds
  expect feed.resume(token_with("", `,"next_key":` + "{earlier}", order)) succeeds
}

test "a remembered key is read as strictly as a position's" {
  remembers = each(false, true)
  text = `{"order":"ascending","marks":[{"source":"a","next_key":KEY}]}`
  by_score = Cursor<F64>.start(["a"], :ascending, remembers)
  expect by_score.resume(codec.base64_url(text.replace("KEY", `"Infinity"`))) succeeds
  expect by_score.resume(codec.base64_url(text.replace("KEY", `"NaN"`))) fails :malformed

  by_rank = Cursor<Rank>.start(["a"], :ascending, remembers)
  expect by_rank.resume(codec.base64_url(text.replace("KEY", `{"score":5,"id":7}`))) succeeds
  expect by_rank.resume(
    codec.base64_url(text.replace("KEY", `{"score":5,"row":7}`))
  ) fails :malformed
}

// Its JSON leaves out `seq`, which is read back as 0.
data Stamp is Ordered { at: Int, seq: Int = 0 }

Stamp is Json { skip seq }

// Reads a page of two from a descending source that's queried by key, and sends up to three.
fn page_of_stamps(cursor: Cursor<Stamp>, rows: [(Int, Int)]) -> Page<Stamp, (Int, Int)> {
  after = cursor.marks[0].position
  entries = rows
    .map(((at, seq)) => Entry { key: Stamp { at, seq }, value: (at, seq) })
    .filter(entry => after is none or (after is some(last) and entry.key < last.key))

  batch = Batch.new("a", :descending, after, entries.first_items(3), entries.size > 3)
  page_of(cursor.next_page([batch], 2))
}

test "no token is made from a position whose key it would change" {
  rows = [(2, 4), (1, 3), (1, 2), (1, 1)]
  first = page_of_stamps(Cursor.start(["a"], :descending), rows)
  expect first.items == [(2, 4), (1, 3)]
  expect page_of_stamps(first.cursor, rows).items == [(1, 2), (1, 1)]
  expect first.cursor.token() fails LossyKey { source: "a" }
}

test "no token is made from a remembered key that it would change" {
  rows = [(3, 0), (2, 0), (1, 5)]
  plain = Cursor<Stamp>.start(["a"], :descending)
  cursor = page_of_stamps(plain, rows).cursor
  expect plain.resume(cursor.token()) == cursor

  remembered = page_of_stamps(Cursor.start(["a"], :descending, remembers: true), rows).cursor
  expect remembered.token() fails LossyKey { source: "a" }
  expect remembered.forget("a").token() == cursor.token()
}

test "an old token still opens, though its key was changed" {
  text =
    `{"order":"descending","marks":[{"source":"a","position":{"offset":2,"key":{"at":1},"id":""}}]}`
  cursor = Cursor<Stamp>.start(["a"], :descending).resume(codec.base64_url(text))
  expect cursor.marks[0].position?.key == Stamp { at: 1, seq: 0 }
  expect cursor.token() == codec.base64_url(text)
}

expect "{LossyKey { source: "a" }}" == "a key from a wouldn't be read back from a page token"

type Number = Int where -2 <= it <= 5

// An odd number is read back from JSON as another, and a negative one can't be read back at all.
data Rounded is Ordered { number: Number }

Rounded is StandIn {
  fn stand_in(self) -> Int { @number.floor_div(2) }
  fn from_stand_in(take half: Int) -> Rounded? {
    if 0 <= half <= 2 { Rounded { number: 2 * half } } else { none }
  }
}

type Bit = Int where 0 <= it <= 1
type Rows = List<(Number, Bit)> where it.size <= 3

fn survives(key: (Rounded, Stamp)) -> Bool { key.0.number is 0 | 2 | 4 and key.1.seq == 0 }

test "a token that's made gives back its cursor, and it's made if every key would survive" (
  sources: [Rows; 3],
  size: Bit,
  remembers: Bool,
) {
  names = ["a", "b", "c"]
  batches = List.filled_by(3, source => {
    keys = sources[source].map(((number, seq)) => (Rounded { number }, Stamp { at: 0, seq }))
    Batch.new(
      names[source],
      :ascending,
      none,
      keys.sorted().map(key => Entry { key, value: 0 }),
      false,
    )
  })

  start = Cursor<(Rounded, Stamp)>.start(names, :ascending, remembers)
  cursor = page_of(start.next_page(batches, size + 2)).cursor
  lossy = cursor.marks.first_where(mark => {
    (mark.position is some(position) and not survives(position.key))
      or (mark.next is :key(key) and not survives(key))
  })

  if lossy is some(mark) {
    expect cursor.token() fails LossyKey { source: mark.source }
  } else {
    expect start.resume(cursor.token()) == cursor
  }
}
