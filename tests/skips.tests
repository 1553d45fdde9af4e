// Passes in batches from sources that have changed in any way, and looks for a fetched item that's
// lost without an error.

import mergepage { Batch, Cursor, Entry, Order, Position }
import ./helpers { page_of }

type Key = Int where 0 <= it <= 9
type Keys = List<Key> where it.size <= 8
type Offset = Int where 0 <= it <= 8
type Small = Int where 1 <= it <= 6

// A stretch of the source, as it was at some time.
data Fetch { keys: Keys, from: Offset, amount: Offset, has_more: Bool }

type Fetches = List<Fetch> where it.size <= 3

fn rank(order: Order, key: Int) -> Int {
  if order == :ascending { key } else { -key }
}

// Each item's value is its key.
fn Fetch.batch(self, order: Order) -> Batch<Int, Int> {
  keys = @keys.map(key => Int(key)).sorted_by(key => rank(order, key))
  from = min(@from, keys.size)
  after = keys.get(from - 1).map(key => Position { offset: from, key, id: "" })
  entries = keys[from..].first_items(@amount).map(key => Entry { key, value: key })
  Batch.new("a", order, after, entries, @has_more)
}

test "a fetched item with a later key is shown, is still to come, or has its batch refused" (
  order: Order,
  keys: Keys,
  fetches: Fetches,
  first_size: Small,
  size: Small,
) {
  whole = Fetch { keys, from: 0, amount: 8, has_more: true }.batch(order)
  :full(first) = Cursor<Int>.start(["a"], order).next_page([whole], first_size) else return
  last_shown = first.items[first_size - 1]
  batches = fetches.map(fetch => fetch.batch(order))
  for batch in batches {
    if first.cursor.has_passed(batch) {
      expect batch.entries.all(entry => rank(order, entry.key) <= rank(order, last_shown))
    }
  }

  outcome = first.cursor.next_page(batches, size) catch :gap(_) | :conflict(_) { return }
  page = page_of(outcome)
  reached = page.cursor.marks[0].position?.offset else 0
  for batch in batches {
    for entry in batch.entries.first_items(max(reached - (batch.after?.offset else 0), 0)) {
      expect rank(order, entry.key) <= rank(order, last_shown) or page.items.has(entry.value)
    }
  }
}
