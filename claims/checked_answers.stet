// What one checked answer holds and when it's refused, whether or not its source has changed.

part of mergepage

// How many of a checked answer's entries were known before.
spec fn repeated_count<K: Owned>(after: Position<K>?) -> Int {
  if after is none { 0 } else { 1 }
}

spec fn starts_with_position<K: Equal + Owned, T: Owned>(
  after: Position<K>?,
  entries: [Entry<K, T>],
) -> Bool {
  Position { offset, key, id } = after else return true
  offset > 0 and entries.size > 0 and entries[0].key == key and entries[0].id == id
}

// The entries are what a source that now holds `items` gives when it's asked for `limit` of them
// from an offset, which may be past its end.
spec fn is_fetch_at<K: Owned, T: Owned>(
  items: [Entry<K, T>],
  offset: Int,
  limit: Int,
  entries: [Entry<K, T>],
  has_more: Bool,
) -> Bool {
  offset >= 0
    and entries.size == max(min(limit, items.size - offset), 0)
    and (every i, entry in entries { identical(entry, items[offset + i]) })
    and (has_more or offset + entries.size >= items.size)
}

// This supposes nothing about what the source held before. If the answer is accepted, the item at
// the position is still at its offset, and the batch is just what now follows it. So the batch
// passes over no item, and goes back to none.
pub proof fn a_checked_answer_follows_its_position<K: Ordered + Owned + Copy, T: Owned + Copy>(
  items: [Entry<K, T>],
  need: Need<K>,
  limit: PageSize,
  entries: List<Entry<K, T>>,
  has_more: Bool,
) {
  require is_fetch_at(items, need.checked_offset(), limit, entries, has_more)
  claim if need.checked_answer(entries, has_more) returns batch {
    is_position_in(need.after, items)
      and identical(batch.after, need.after)
      and was_fetched_from(batch, items)
  }

  claim if is_position_in(need.after, items)
      and is_sorted_in(need.order, items)
      and have_distinct_ids(items) {
    need.checked_answer(entries, has_more) succeeds
  }
}

// The answer is one that the other laws take, and is a full one if `checked_amount` was asked for.
pub proof fn a_truthful_checked_answer_is_accepted<K: Ordered + Owned + Copy, T: Owned + Copy>(
  sources: [List<Entry<K, T>>],
  cursor: Cursor<K>,
  batches: [Batch<K, T>],
  size: PageSize,
  source: Size,
  need: Need<K>,
  limit: PageSize,
  entries: List<Entry<K, T>>,
  has_more: Bool,
) {
  require are_in_step(sources, cursor, batches),
    is_right_need(sources, cursor, batches, size, source, need)
  require have_distinct_ids(sources[source])
  require is_fetch_at(sources[source], need.checked_offset(), limit, entries, has_more)
  claim need.checked_answer(entries, has_more) succeeds
  claim if need.checked_answer(entries, has_more) returns batch {
    is_answer(sources, cursor, need, batch)
      and batch.has_more == has_more
      and if limit == need.checked_amount() {
        batch.entries.size == min(need.amount, sources[source].size - need.offset())
      }
  }

  a_checked_answer_follows_its_position(sources[source], need, limit, entries, has_more)
}
