// Which batches the package accepts, in terms that share no logic with its code. None of this is
// compiled.

part of mergepage

spec fn count_behind<K: Owned>(position: Position<K>?) -> Size { position?.offset else 0 }

// The entries are sorted, and none of them is the item at the position or one that precedes it.
spec fn can_follow<K: Ordered + Owned, T: Owned>(
  order: Order,
  after: Position<K>?,
  entries: [Entry<K, T>],
) -> Bool {
  count_behind(after) + entries.size <= 1 << 56
    and is_sorted_in(order, entries)
    and every entry in entries {
      if after is some(position) {
        sorts_before(order, position.key, entry.key)
          or (entry.key == position.key and (entry.id == "" or entry.id != position.id))
      }
    }
}

// How many of a checked answer's entries were known before.
spec fn repeated_count<K: Owned>(after: Position<K>?) -> Int {
  if after is none { 0 } else { 1 }
}

spec fn starts_with_position<K: Equal + Owned, T: Owned>(
  after: Position<K>?,
  entries: [Entry<K, T>],
) -> Bool {
  Position { offset, key, id } = after else return true
  offset > 0 and entries.size > 0 and entries[0].key == key and entries[0].id == id
}

// The first `count` entries have the position's key.
spec fn start_with_key<K: Equal + Owned, T: Owned>(
  position: Position<K>,
  entries: [Entry<K, T>],
  count: Int,
) -> Bool {
  0 <= count <= entries.size and every i in 0..count { entries[i].key == position.key }
}

// The first `count` entries of an inclusive answer are repeats. The last of them is the position's
// own item, unless they're all of the entries at the front that have its key.
spec fn are_repeats<K: Equal + Owned, T: Owned>(
  after: Position<K>?,
  entries: [Entry<K, T>],
  count: Int,
) -> Bool {
  position = after else return count == 0
  start_with_key(position, entries, count)
    and (not start_with_key(position, entries, count + 1)
      or (count > 0 and entries[count - 1].id == position.id))
}

// There are entries, they all have the position's key, and none is known to follow its own item.
spec fn has_nothing_new<K: Equal + Owned, T: Owned>(
  after: Position<K>?,
  entries: [Entry<K, T>],
) -> Bool {
  position = after else return false
  entries.size > 0
    and start_with_key(position, entries, entries.size)
    and (position.id == "" or every own in 0..entries.size - 1 {
      entries[own].id != position.id or not is_unmistakable(entries, own)
    })
}

spec fn first_offset<K: Owned, T: Owned>(batch: Batch<K, T>) -> Size { count_behind(batch.after) }

spec fn end_offset<K: Owned, T: Owned>(batch: Batch<K, T>) -> Int {
  count_behind(batch.after) + batch.entries.size
}

spec fn is_fetched<K: Owned, T: Owned>(batches: [Batch<K, T>], source: Str, offset: Int) -> Bool {
  any batch in batches {
    batch.source == source and first_offset(batch) <= offset < end_offset(batch)
  }
}

// The item just before some batch has been neither shown nor fetched.
spec fn has_gap<K: Owned, T: Owned>(mark: Mark<K>, batches: [Batch<K, T>]) -> Bool {
  any batch in batches {
    batch.source == mark.source
      and first_offset(batch) > count_behind(mark.position)
      and not is_fetched(batches, mark.source, first_offset(batch) - 1)
  }
}

// The position that a batch gives its source at an offset from its first to its end.
spec fn position_by<K: Owned, T: Owned>(batch: Batch<K, T>, offset: Int) -> Position<K>? {
  if offset <= first_offset(batch) or offset > end_offset(batch) { return batch.after }
  entry = batch.entries[offset - first_offset(batch) - 1]
  Position { offset, key: entry.key, id: entry.id }
}

spec fn touches<K: Owned, T: Owned>(batch: Batch<K, T>, source: Str, offset: Int) -> Bool {
  batch.source == source and first_offset(batch) <= offset <= end_offset(batch)
}

spec fn ends_behind<K: Owned, T: Owned>(mark: Mark<K>, batch: Batch<K, T>) -> Bool {
  end_offset(batch) < count_behind(mark.position)
}

spec fn ends_on_later_key<K: Ordered + Owned, T: Owned>(mark: Mark<K>, batch: Batch<K, T>) -> Bool {
  mark.position is some(position)
    and batch.entries.size > 0
    and sorts_before(batch.order, position.key, batch.entries[batch.entries.size - 1].key)
}

// A batch disagrees with the mark, or with another batch at an offset that the page could reach.
spec fn has_conflict<K: Ordered + Owned, T: Owned>(
  mark: Mark<K>,
  batches: [Batch<K, T>],
  size: Int,
) -> Bool {
  shown = count_behind(mark.position)
  (any batch in batches {
    touches(batch, mark.source, shown) and position_by(batch, shown) != mark.position
  })
    or (any batch in batches {
      batch.source == mark.source and ends_behind(mark, batch) and ends_on_later_key(mark, batch)
    })
    or any offset in shown + 1..=shown + size { differ_at(batches, mark.source, offset) }
}

spec fn differ_at<K: Equal + Owned, T: Owned>(
  batches: [Batch<K, T>],
  source: Str,
  offset: Int,
) -> Bool {
  any a in batches {
    any b in batches {
      touches(a, source, offset)
        and touches(b, source, offset)
        and position_by(a, offset) != position_by(b, offset)
    }
  }
}

// The error is true of these batches.
spec fn is_reason<K: Ordered + Owned, T: Owned>(
  cursor: Cursor<K>,
  batches: [Batch<K, T>],
  size: Int,
  error: PageError,
) -> Bool {
  match error {
    :unknown_source(source) => (any batch in batches { batch.source == source })
      and every mark in cursor.marks { mark.source != source }
    :wrong_order(source) => any batch in batches {
      batch.source == source and batch.order != cursor.order
    }
    :gap(source) => any mark in cursor.marks { mark.source == source and has_gap(mark, batches) }
    :conflict(source) => any mark in cursor.marks {
      mark.source == source and has_conflict(mark, batches, size)
    }
  }
}

spec fn belong_to<K: Owned, T: Owned>(cursor: Cursor<K>, batches: [Batch<K, T>]) -> Bool {
  every batch in batches {
    batch.order == cursor.order and any mark in cursor.marks { mark.source == batch.source }
  }
}

spec fn are_acceptable<K: Ordered + Owned, T: Owned>(
  cursor: Cursor<K>,
  batches: [Batch<K, T>],
  size: Int,
) -> Bool {
  belong_to(cursor, batches) and every mark in cursor.marks {
    not has_gap(mark, batches) and not has_conflict(mark, batches, size)
  }
}

// A cursor counts the first so many items of each source as shown. This says that none of them, if
// it's in this batch, has a key that's still to come. It supposes nothing about the sources.
spec fn loses_nothing_of<K: Ordered + Owned, T: Owned>(
  cursor: Cursor<K>,
  batch: Batch<K, T>,
) -> Bool {
  every mark in cursor.marks {
    if mark.source == batch.source and mark.position is some(position) {
      every i, entry in batch.entries {
        if sorts_before(batch.order, position.key, entry.key) {
          first_offset(batch) + i >= position.offset
        }
      }
    }
  }
}
