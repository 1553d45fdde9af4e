// Reads whole feeds whose keys aren't Ints, and compares them with a plain sort. As in a web
// handler, only a token is kept between pages.

import json { Json }
import mergepage { Batch, Cursor, Entry, Order }

// Each row picks one of four keys, so that most are equal to another.
type Pick = Int where 0 <= it <= 3
type Picks = List<Pick> where it.size <= 8
type Small = Int where 1 <= it <= 6

data Feed { picks: [Picks; 3], order: Order, size: Small, fixed_amount: Small?, remembers: Bool }
data Row<K: Owned> { key: K, source: Int, id: Int }

const names: List<Text> = ["comments", "uploads", "payments"]

// The sort is stable, so equal keys stay in the order of their sources and ids.
fn plain_merge<K: Ordered + Owned + Copy>(feed: Feed, keys: [K]) -> List<Row<K>> {
  var rows = List<Row<K>>()
  for source, picks in feed.picks {
    for id, pick in picks { rows.push(Row { key: keys[pick], source, id }) }
  }

  rows.sort_with((a, b) => if feed.order == :ascending { a.key < b.key } else { a.key > b.key })
  rows
}

fn expect_full_merge<K: Ordered + Json + Owned + Copy>(feed: Feed, keys: [K]) {
  expected = plain_merge(feed, keys)
  start = Cursor<K>.start(names.map(name => name[..]), feed.order, feed.remembers)
  var cursor = start, batches = List<Batch<K, Row<K>>>(), shown = List<Row<K>>()
  for _ in 0..500 {
    match cursor.next_page(batches, feed.size) {
      :last(page) => {
        expect page.items.size <= feed.size and shown + page.items == expected
        return
      }
      :full(page) => {
        expect page.items.size == feed.size
        shown += page.items
        cursor = start.resume(page.cursor.token())
        batches.clear()
      }
      :partial(_, needs) => for need in needs {
        rows = expected.filter(row => names[row.source] == need.source)

        // A source could resume by any of the three, so they all have to name the same row.
        if need.after is some(after) {
          expect after.key == rows[after.offset - 1].key
          expect after.id == "{rows[after.offset - 1].id}"
        }

        rest = rows[need.offset()..]
        entries = rest.first_items(feed.fixed_amount else need.amount)
          .map(row => { Entry { key: row.key, id: "{row.id}", value: row } })

        batches.push(need.answer(entries, has_more: rest.size > entries.size))
      }
    }
  }

  panic("the feed never ended")
}

test "a feed by time is the full merge" (feed: Feed, times: [Moment; 4]) {
  expect_full_merge(feed, times)
}

// A token that rounded its time would lose its place among these.
test "a feed of times that are a microsecond apart is the full merge" (feed: Feed) {
  noon = Moment.from_seconds(1_800_000_000)
  expect_full_merge(feed, [noon - 1us, noon, noon + 1us, noon + 1ms])
}

test "a feed by time and number is the full merge" (feed: Feed, times: [Moment; 2], ids: [Int; 2]) {
  expect_full_merge(feed, List.filled_by(4, i => (times[i / 2], ids[i % 2])))
}

test "a feed by text is the full merge" (feed: Feed, texts: [Text; 4]) {
  expect_full_merge(feed, texts)
}

// The two zeros are equal keys, though their bits differ.
test "a feed by score is the full merge" (feed: Feed) {
  expect_full_merge(feed, [-F64.infinity(), -0.0, 0.0, 0.1 + 0.2])
}
