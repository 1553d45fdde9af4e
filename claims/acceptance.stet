// Which entries make a batch, which batches `next_page` accepts, and when its error is true.

part of mergepage

spec fn count_behind<K: Owned>(position: Position<K>?) -> Size { position?.offset else 0 }

// The entries are sorted, and none of them is the item at the position or one that precedes it.
spec fn can_follow<K: Ordered + Owned, T: Owned>(
  order: Order,
  after: Position<K>?,
  entries: [Entry<K, T>],
) -> Bool {
  count_behind(after) + entries.size <= 1 << 56
    and is_sorted_in(order, entries)
    and every entry in entries {
      if after is some(position) {
        sorts_before(order, position.key, entry.key)
          or (entry.key == position.key and (entry.id == "" or entry.id != position.id))
      }
    }
}

// Entry asks this of a source's ids.
spec fn have_distinct_ids<K: Equal + Owned, T: Owned>(items: [Entry<K, T>]) -> Bool {
  every j in 0..items.size {
    every i in 0..j {
      items[i].key != items[j].key or items[i].id != items[j].id or items[i].id == ""
    }
  }
}

spec fn first_offset<K: Owned, T: Owned>(batch: Batch<K, T>) -> Size { count_behind(batch.after) }

spec fn end_offset<K: Owned, T: Owned>(batch: Batch<K, T>) -> Int {
  count_behind(batch.after) + batch.entries.size
}

spec fn is_fetched<K: Owned, T: Owned>(batches: [Batch<K, T>], source: Str, offset: Int) -> Bool {
  any batch in batches {
    batch.source == source and first_offset(batch) <= offset < end_offset(batch)
  }
}

// The item just before some batch has been neither shown nor fetched.
spec fn has_gap<K: Owned, T: Owned>(mark: Mark<K>, batches: [Batch<K, T>]) -> Bool {
  any batch in batches {
    batch.source == mark.source
      and first_offset(batch) > count_behind(mark.position)
      and not is_fetched(batches, mark.source, first_offset(batch) - 1)
  }
}

// The position that a batch gives its source at an offset from its first to its end.
spec fn position_by<K: Owned, T: Owned>(batch: Batch<K, T>, offset: Int) -> Position<K>? {
  if offset <= first_offset(batch) or offset > end_offset(batch) { return batch.after }
  entry = batch.entries[offset - first_offset(batch) - 1]
  Position { offset, key: entry.key, id: entry.id }
}

spec fn touches<K: Owned, T: Owned>(batch: Batch<K, T>, source: Str, offset: Int) -> Bool {
  batch.source == source and first_offset(batch) <= offset <= end_offset(batch)
}

spec fn ends_behind<K: Owned, T: Owned>(mark: Mark<K>, batch: Batch<K, T>) -> Bool {
  end_offset(batch) < count_behind(mark.position)
}

spec fn ends_on_later_key<K: Ordered + Owned, T: Owned>(mark: Mark<K>, batch: Batch<K, T>) -> Bool {
  mark.position is some(position)
    and batch.entries.size > 0
    and sorts_before(batch.order, position.key, batch.entries[batch.entries.size - 1].key)
}

// A batch disagrees with the mark, or with another batch at an offset that the page could reach.
spec fn has_conflict<K: Ordered + Owned, T: Owned>(
  mark: Mark<K>,
  batches: [Batch<K, T>],
  size: Int,
) -> Bool {
  shown = count_behind(mark.position)
  (any batch in batches {
    touches(batch, mark.source, shown) and position_by(batch, shown) != mark.position
  })
    or (any batch in batches {
      batch.source == mark.source and ends_behind(mark, batch) and ends_on_later_key(mark, batch)
    })
    or any offset in shown + 1..=shown + size { differ_at(batches, mark.source, offset) }
}

spec fn differ_at<K: Equal + Owned, T: Owned>(
  batches: [Batch<K, T>],
  source: Str,
  offset: Int,
) -> Bool {
  any a in batches {
    any b in batches {
      touches(a, source, offset)
        and touches(b, source, offset)
        and position_by(a, offset) != position_by(b, offset)
    }
  }
}

// The error is true of these batches.
spec fn is_reason<K: Ordered + Owned, T: Owned>(
  cursor: Cursor<K>,
  batches: [Batch<K, T>],
  size: Int,
  error: PageError,
) -> Bool {
  match error {
    :unknown_source(source) => (any batch in batches { batch.source == source })
      and every mark in cursor.marks { mark.source != source }
    :wrong_order(source) => any batch in batches {
      batch.source == source and batch.order != cursor.order
    }
    :gap(source) => any mark in cursor.marks { mark.source == source and has_gap(mark, batches) }
    :conflict(source) => any mark in cursor.marks {
      mark.source == source and has_conflict(mark, batches, size)
    }
  }
}

spec fn belong_to<K: Owned, T: Owned>(cursor: Cursor<K>, batches: [Batch<K, T>]) -> Bool {
  every batch in batches {
    batch.order == cursor.order and any mark in cursor.marks { mark.source == batch.source }
  }
}

spec fn are_acceptable<K: Ordered + Owned, T: Owned>(
  cursor: Cursor<K>,
  batches: [Batch<K, T>],
  size: Int,
) -> Bool {
  belong_to(cursor, batches) and every mark in cursor.marks {
    not has_gap(mark, batches) and not has_conflict(mark, batches, size)
  }
}
