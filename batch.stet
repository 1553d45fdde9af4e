// One fetch from one source. A batch is checked once, when it's made, so a large one can serve many
// pages without being read again.

part of mergepage

// A fetched item. The id is whatever its source needs in order to resume after it, and differs from
// those of the source's other items with the same key. A source that resumes by offset can do
// without, but then a shift among equal keys can't be seen. So can one that's answered in the
// inclusive way, if its keys are unique.
pub data Entry<K: Owned, T: Owned> { key: K, id: Text = "", value: T }

pub type Batch<K: Owned, T: Owned> {
  pub readonly source: Text,
  pub readonly order: Order,
  pub readonly after: Position<K>?,
  pub readonly entries: List<Entry<K, T>>,
  pub readonly has_more: Bool,
} where offset_of(after) + entries.size <= max_offset

const max_offset = 1 << 56

// Each index counts all of the entries that were handed over, from 0.
pub type BatchError =
  | out_of_order(source: Text, index: Size)
  | already_seen(source: Text, index: Size)
  | offset_too_large(source: Text)

BatchError is Shown {
  fn text(self) -> Text {
    match self {
      :out_of_order(source, index) => "entry {index} from {source} is out of order"
      :already_seen(source, index) => "entry {index} from {source} is the one to resume after"
      :offset_too_large(source) => "the offset in {source} would pass {max_offset}"
    }
  }
}

// Makes a batch of the entries that directly follow a position, or that start the source if `after`
// is none. If you can't tell whether the source has more, say that it has until a fetch comes back
// empty. Otherwise the same need is made for ever.
pub fn Batch.new<K: Ordered + Owned, T: Owned>(
  source: Str,
  order: Order,
  take after: Position<K>?,
  take entries: List<Entry<K, T>>,
  has_more: Bool,
) -> Batch<K, T> fails BatchError {
  claim succeeds == can_follow(order, old after, old entries)
  claim if succeeds {
    result.source == source and result.order == order and result.has_more == has_more
  }

  claim if succeeds {
    identical(result.after, old after) and identical(result.entries, old entries)
  }

  claim if succeeds { is_sorted_in(order, result.entries) }

  Batch.check_and_make(source, order, after, entries, repeats: 0, has_more)
}

// Every batch is made here, whichever way it was fetched, so these are the checks for all of them.
// The first `repeats` entries are left out unchecked, though an error's index counts them.
fn Batch.check_and_make<K: Ordered + Owned, T: Owned>(
  source: Str,
  order: Order,
  take after: Position<K>?,
  take entries: List<Entry<K, T>>,
  repeats: Size,
  has_more: Bool,
) -> Batch<K, T> fails BatchError {
  require repeats <= entries.size

  // Only a forged position can be this far along.
  if offset_of(after) + entries.size - repeats > max_offset { fail :offset_too_large(source) }

  for index in repeats..entries.size {
    entry = entries[index]

    // A NaN isn't equal to itself, and has no place in any order.
    if entry.key != entry.key { fail :out_of_order(source, index) }
    if index > repeats and order.is_before(entry.key, entries[index - 1].key) {
      fail :out_of_order(source, index)
    }

    if after is some(position) {
      if order.is_before(entry.key, position.key) { fail :out_of_order(source, index) }

      // A query that says >= where it should say > would show this item twice.
      if entry.key == position.key and entry.id == position.id and not entry.id.is_empty() {
        fail :already_seen(source, index)
      }
    }
  }

  entries.remove_range(0, repeats)
  Batch { source, order, after, entries, has_more }
}

// The batch holds the source's items from offset `start` up to `end`.
fn Batch.start(self) -> Size { offset_of(@after) }
fn Batch.end(self) -> Size { @start() + @entries.size }

fn Batch.entry_at(self, offset: Size) -> read Entry<K, T> {
  require @start() <= offset < @end()

  @entries[offset - @start()]
}

// What the batch says of the source's item at this offset.
fn Batch.next_at<K: Owned + Copy, T: Owned>(self, offset: Size) -> Next<K> {
  require @start() <= offset <= @end()

  if offset < @end() { :key(@entry_at(offset).key) } else if @has_more { :unknown } else { :end }
}

fn Entry.position<K: Owned + Copy, T: Owned>(self, offset: Size) -> Position<K> {
  Position { offset, key: @key, id: @id }
}
