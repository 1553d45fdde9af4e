// What a feed that remembers promises, in terms that share no logic with the package's code. None
// of this is compiled.

part of mergepage

// The page holds the fetched items at these places, once each, and its cursor passes no others.
spec fn passes_just<K: Owned, T: Owned>(
  cursor: Cursor<K>,
  batches: [Batch<K, T>],
  page: Page<K, T>,
  places: [Place],
) -> Bool {
  moves_over_exactly(cursor, page.cursor, places)
    and places.all_distinct(place => place)
    and page.items.size == places.size
    and every i, place in places {
      place.source < cursor.marks.size and any batch in batches {
        batch.source == cursor.marks[place.source].source
          and first_offset(batch) <= place.offset < end_offset(batch)
          and identical(batch.entries[place.offset - first_offset(batch)].value, page.items[i])
      }
    }
}

// A position moves only over items that are shown, and the end comes only when none is left
// waiting.
spec fn shows_all_that_it_passes<K: Owned, T: Owned>(
  cursor: Cursor<K>,
  batches: [Batch<K, T>],
  outcome: Outcome<K, T>,
) -> Bool {
  match outcome {
    :full(page) | :partial(page, _) => any places: List<Place> {
      passes_just(cursor, batches, page, places)
    }
    :last(page) => is_known_end(cursor, batches, page)
      and any places: List<Place> { passes_just(cursor, batches, page, places) }
  }
}

// `next` is what's known to follow the first `shown` items of the mark's source.
spec fn is_known_next<K: Owned, T: Owned>(
  mark: Mark<K>,
  batches: [Batch<K, T>],
  shown: Int,
  next: Next<K>,
) -> Bool {
  match next {
    :key(key) => is_known_key(mark, batches, shown, key)
    :end => shown == known_count(mark, batches) and has_ended(mark, batches)
    :unknown => shown == known_count(mark, batches)
      and not has_ended(mark, batches)
      and not has_standing_key(mark, batches)
  }
}

spec fn remembers_what_is_known<K: Owned, T: Owned>(
  cursor: Cursor<K>,
  batches: [Batch<K, T>],
  outcome: Outcome<K, T>,
) -> Bool {
  match outcome {
    :full(page) | :partial(page, _) => not cursor.remembers or every at, mark in cursor.marks {
      page.cursor.marks.get(at) is some(later)
        and is_known_next(mark, batches, count_behind(later.position), later.next)
    }
    :last(page) => every mark in page.cursor.marks { mark.next is :unknown }
  }
}
