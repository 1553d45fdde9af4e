// What one inclusive answer leaves out and when it's refused, whether or not its source has
// changed.

part of mergepage

// The first `count` entries have the position's key.
spec fn start_with_key<K: Equal + Owned, T: Owned>(
  position: Position<K>,
  entries: [Entry<K, T>],
  count: Int,
) -> Bool {
  0 <= count <= entries.size and every i in 0..count { entries[i].key == position.key }
}

// The first `count` entries of an inclusive answer are repeats. The last of them is the position's
// own item, unless they're all of the entries at the front that have its key.
spec fn are_repeats<K: Equal + Owned, T: Owned>(
  after: Position<K>?,
  entries: [Entry<K, T>],
  count: Int,
) -> Bool {
  position = after else return count == 0
  start_with_key(position, entries, count)
    and (not start_with_key(position, entries, count + 1)
      or (count > 0 and entries[count - 1].id == position.id))
}

// No other item has both the key and the id of this one.
spec fn is_unmistakable<K: Equal + Owned, T: Owned>(items: [Entry<K, T>], at: Size) -> Bool {
  at < items.size and every i, item in items {
    i == at or item.key != items[at].key or item.id != items[at].id
  }
}

// There are entries, they all have the position's key, and none is known to follow its own item.
spec fn has_nothing_new<K: Equal + Owned, T: Owned>(
  after: Position<K>?,
  entries: [Entry<K, T>],
) -> Bool {
  position = after else return false
  entries.size > 0
    and start_with_key(position, entries, entries.size)
    and (position.id == "" or every own in 0..entries.size - 1 {
      entries[own].id != position.id or not is_unmistakable(entries, own)
    })
}

// The entries are what a source that now holds `items` gives when it's asked for `limit` of them
// from the key of the need's position on. `from` counts the items that precede that key.
spec fn is_fetch_since<K: Ordered + Owned, T: Owned>(
  items: [Entry<K, T>],
  need: Need<K>,
  from: Size,
  limit: Size,
  entries: [Entry<K, T>],
  has_more: Bool,
) -> Bool {
  from <= items.size
    and is_fetch_at(items, from, limit, entries, has_more)
    and every i, item in items {
      (i < from)
        == (need.after is some(position) and sorts_before(need.order, item.key, position.key))
    }
}

// The batch holds the items from `start` to the end of what was fetched, and ends its source only
// if they're the last.
spec fn holds_the_rest<K: Owned, T: Owned>(
  batch: Batch<K, T>,
  items: [Entry<K, T>],
  start: Int,
  end: Int,
) -> Bool {
  0 <= start <= start + batch.entries.size <= items.size
    and batch.entries.size == max(end - start, 0)
    and (batch.has_more or start + batch.entries.size == items.size)
    and every i, entry in batch.entries { identical(entry, items[start + i]) }
}

// Something was fetched, from `items[from]` on, but nothing past `items[own]`. If that item has no
// id, it takes a later key to show that the fetch got past it.
spec fn stops_short<K: Equal + Owned, T: Owned>(
  items: [Entry<K, T>],
  own: Int,
  from: Size,
  entries: [Entry<K, T>],
) -> Bool {
  0 <= own < items.size
    and entries.size > 0
    and (from + entries.size <= own + 1
      or (items[own].id == "" and every entry in entries { entry.key == items[own].key }))
}

// This supposes only that the position's item is still in the source, as `items[own]`. However many
// items share its key, an accepted answer goes back to none that precedes it, and passes over none
// that follows it.
pub proof fn an_inclusive_answer_follows_its_item<K: Ordered + Owned + Copy, T: Owned + Copy>(
  items: [Entry<K, T>],
  need: Need<K>,
  own: Size,
  from: Size,
  limit: Size,
  entries: List<Entry<K, T>>,
  has_more: Bool,
) {
  require is_sorted_in(need.order, items), have_distinct_ids(items)
  require is_fetch_since(items, need, from, limit, entries, has_more)
  require own < items.size
  require need.after is some(position)
    and items[own].key == position.key
    and items[own].id == position.id
  claim if need.inclusive_answer(entries, has_more) returns batch {
    holds_the_rest(batch, items, own + 1, from + entries.size)
  }

  claim if is_unmistakable(items, own)
      and need.offset() + entries.size - (own + 1 - from) <= 1 << 56 {
    if has_more and stops_short(items, own, from, entries) {
      need.inclusive_answer(entries, has_more) fails NoProgress(_)
    } else {
      need.inclusive_answer(entries, has_more) succeeds
    }
  }
}

// If the position's item has gone, nothing says which of the items with its key were shown. So an
// answer that holds one of them is refused.
pub proof fn an_inclusive_answer_never_guesses<K: Ordered + Owned + Copy, T: Owned + Copy>(
  items: [Entry<K, T>],
  need: Need<K>,
  position: Position<K>,
  from: Size,
  limit: Size,
  entries: List<Entry<K, T>>,
  has_more: Bool,
) {
  require is_sorted_in(need.order, items), identical(need.after, some(position))
  require is_fetch_since(items, need, from, limit, entries, has_more)
  require every item in items { item.key != position.key or item.id != position.id }
  claim if need.inclusive_answer(entries, has_more) returns batch {
    if any item in items { item.key == position.key } {
      batch.has_more and batch.entries.is_empty() and entries.is_empty()
    } else {
      holds_the_rest(batch, items, from, from + entries.size)
    }
  }

  claim if (every item in items { item.key != position.key })
      and need.offset() + entries.size <= 1 << 56 {
    need.inclusive_answer(entries, has_more) succeeds
  }
}

// The answer is one that the other laws take.
pub proof fn a_truthful_inclusive_answer_is_accepted<K: Ordered + Owned + Copy, T: Owned + Copy>(
  sources: [List<Entry<K, T>>],
  cursor: Cursor<K>,
  batches: [Batch<K, T>],
  size: PageSize,
  source: Size,
  need: Need<K>,
  from: Size,
  limit: Size,
  entries: List<Entry<K, T>>,
  has_more: Bool,
) {
  require are_in_step(sources, cursor, batches),
    is_right_need(sources, cursor, batches, size, source, need)
  require have_distinct_ids(sources[source])
  require is_fetch_since(sources[source], need, from, limit, entries, has_more)
  claim if need.after is none or is_unmistakable(sources[source], need.offset() - 1) {
    if has_more and stops_short(sources[source], need.offset() - 1, from, entries) {
      need.inclusive_answer(entries, has_more) fails NoProgress(_)
    } else {
      need.inclusive_answer(entries, has_more) succeeds
    }
  }

  claim if need.inclusive_answer(entries, has_more) returns batch {
    is_answer(sources, cursor, need, batch)
      and batch.has_more == has_more
      and batch.entries.size == max(from + entries.size - need.offset(), 0)
  }

  if need.after is not none {
    an_inclusive_answer_follows_its_item(
      sources[source],
      need,
      need.offset() - 1,
      from,
      limit,
      entries,
      has_more,
    )
  }
}
