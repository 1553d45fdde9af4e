// Against skipping a fetched item: a cursor moves only over what its page shows, and an item with a
// later key is never taken as shown. This holds of every feed, however its sources have changed and
// however wrong what it remembers has become.

part of mergepage

// The page holds the fetched items at these places, once each, and its cursor passes no others.
spec fn passes_just<K: Owned, T: Owned>(
  cursor: Cursor<K>,
  batches: [Batch<K, T>],
  page: Page<K, T>,
  places: [Place],
) -> Bool {
  moves_over_exactly(cursor, page.cursor, places)
    and places.all_distinct(place => place)
    and page.items.size == places.size
    and every i, place in places {
      place.source < cursor.marks.size and any batch in batches {
        batch.source == cursor.marks[place.source].source
          and first_offset(batch) <= place.offset < end_offset(batch)
          and identical(batch.entries[place.offset - first_offset(batch)].value, page.items[i])
      }
    }
}

// A position moves only over items that are shown, and the end comes only when none is left
// waiting.
spec fn shows_all_that_it_passes<K: Owned, T: Owned>(
  cursor: Cursor<K>,
  batches: [Batch<K, T>],
  outcome: Outcome<K, T>,
) -> Bool {
  match outcome {
    :full(page) | :partial(page, _) => any places: List<Place> {
      passes_just(cursor, batches, page, places)
    }
    :last(page) => is_known_end(cursor, batches, page)
      and any places: List<Place> { passes_just(cursor, batches, page, places) }
  }
}

// A cursor counts the first so many items of each source as shown. This says that none of them, if
// it's in this batch, has a key that's still to come. It supposes nothing about the sources.
spec fn loses_nothing_of<K: Ordered + Owned, T: Owned>(
  cursor: Cursor<K>,
  batch: Batch<K, T>,
) -> Bool {
  every mark in cursor.marks {
    if mark.source == batch.source and mark.position is some(position) {
      every i, entry in batch.entries {
        if sorts_before(batch.order, position.key, entry.key) {
          first_offset(batch) + i >= position.offset
        }
      }
    }
  }
}
