// Over unchanged sources, no item is released early, and the pages join into exactly the full
// merge.

part of mergepage

spec fn sorts_before<K: Ordered>(order: Order, a: K, b: K) -> Bool {
  if order == :ascending { a < b } else { a > b }
}

// The merged order: by key, then by source, and then by each source's own order.
spec fn ranks_before<K: Ordered>(order: Order, a_key: K, a: Place, b_key: K, b: Place) -> Bool {
  if a_key != b_key { return sorts_before(order, a_key, b_key) }
  if a.source != b.source { a.source < b.source } else { a.offset < b.offset }
}

// `sources` is everything that the sources hold, fetched or not, in the order of the cursor's
// marks. They are sorted, and the cursor and the batches tell the truth about them.
spec fn describes<K: Ordered + Owned, T: Owned>(
  cursor: Cursor<K>,
  batches: [Batch<K, T>],
  sources: [List<Entry<K, T>>],
) -> Bool {
  points_into(cursor, sources)
    and (every items in sources { is_sorted_in(cursor.order, items) })
    and every at, mark in cursor.marks {
      every batch in batches {
        if batch.source == mark.source { was_fetched_from(batch, sources[at]) }
      }
    }
}

spec fn is_sorted_in<K: Ordered + Owned, T: Owned>(order: Order, items: [Entry<K, T>]) -> Bool {
  every j in 0..items.size {
    every i in 0..j { not sorts_before(order, items[j].key, items[i].key) }
  }
}

spec fn points_into<K: Equal + Owned, T: Owned>(
  cursor: Cursor<K>,
  sources: [List<Entry<K, T>>],
) -> Bool {
  sources.size == cursor.marks.size and every at, mark in cursor.marks {
    is_position_in(mark.position, sources[at]) and remembers_truly(mark, sources[at])
  }
}

spec fn remembers_truly<K: Equal + Owned, T: Owned>(mark: Mark<K>, items: [Entry<K, T>]) -> Bool {
  shown = count_behind(mark.position)
  match mark.next {
    :unknown => true
    :key(key) => shown < items.size and items[shown].key == key
    :end => shown == items.size
  }
}

spec fn is_position_in<K: Equal + Owned, T: Owned>(
  position: Position<K>?,
  items: [Entry<K, T>],
) -> Bool {
  Position { offset, key, id } = position else return true
  1 <= offset <= items.size and items[offset - 1].key == key and items[offset - 1].id == id
}

spec fn was_fetched_from<K: Owned, T: Owned>(batch: Batch<K, T>, items: [Entry<K, T>]) -> Bool {
  start = batch.after?.offset else 0
  end = start + batch.entries.size
  end <= items.size
    and (batch.has_more or end == items.size)
    and every i, entry in batch.entries { identical(entry, items[start + i]) }
}

spec fn shown_count<K: Owned>(cursor: Cursor<K>, source: Int) -> Int {
  cursor.marks.get(source)?.position?.offset else 0
}

// The cursors differ at most in what they remember.
spec fn has_same_positions<K: Owned>(a: Cursor<K>, b: Cursor<K>) -> Bool {
  a.order == b.order
    and a.remembers == b.remembers
    and a.marks.size == b.marks.size
    and every at, mark in a.marks {
      mark.source == b.marks[at].source and identical(mark.position, b.marks[at].position)
    }
}

spec fn exists_in<K: Owned, T: Owned>(sources: [List<Entry<K, T>>], place: Place) -> Bool {
  place.source < sources.size and place.offset < sources[place.source].size
}

spec fn precedes<K: Ordered + Owned, T: Owned>(
  sources: [List<Entry<K, T>>],
  order: Order,
  a: Place,
  b: Place,
) -> Bool {
  exists_in(sources, a)
    and exists_in(sources, b)
    and ranks_before(order, sources[a.source][a.offset].key, a, sources[b.source][b.offset].key, b)
}

// The page is the stretch of the full merge that directly follows the cursor, and `places` says
// where each of its items came from.
spec fn is_next_stretch<K: Ordered + Owned, T: Owned>(
  sources: [List<Entry<K, T>>],
  cursor: Cursor<K>,
  page: Page<K, T>,
  places: [Place],
) -> Bool {
  has_values_at(sources, page.items, places)
    and is_in_merged_order(sources, cursor.order, places)
    and moves_over_exactly(cursor, page.cursor, places)
    and precedes_the_rest(sources, page.cursor, places)
    and points_into(page.cursor, sources)
}

spec fn has_values_at<K: Owned, T: Owned>(
  sources: [List<Entry<K, T>>],
  values: [T],
  places: [Place],
) -> Bool {
  values.size == places.size and every i, place in places {
    exists_in(sources, place) and identical(values[i], sources[place.source][place.offset].value)
  }
}

spec fn is_in_merged_order<K: Ordered + Owned, T: Owned>(
  sources: [List<Entry<K, T>>],
  order: Order,
  places: [Place],
) -> Bool {
  every j in 0..places.size {
    every i in 0..j { precedes(sources, order, places[i], places[j]) }
  }
}

// Nothing is skipped or shown again: the cursor passes these items, and no others.
spec fn moves_over_exactly<K: Owned>(before: Cursor<K>, after: Cursor<K>, places: [Place]) -> Bool {
  after.order == before.order
    and after.remembers == before.remembers
    and after.marks.size == before.marks.size
    and (every at, mark in before.marks {
      after.marks[at].source == mark.source and shown_count(before, at) <= shown_count(after, at)
    })
    and every place: Place {
      places.has(place)
        == (shown_count(before, place.source) <= place.offset < shown_count(after, place.source))
    }
}

// Nothing is released early: every item still to come, fetched or not, comes after all of these.
spec fn precedes_the_rest<K: Ordered + Owned, T: Owned>(
  sources: [List<Entry<K, T>>],
  cursor: Cursor<K>,
  places: [Place],
) -> Bool {
  every later: Place {
    if exists_in(sources, later) and later.offset >= shown_count(cursor, later.source) {
      every place in places { precedes(sources, cursor.order, place, later) }
    }
  }
}

spec fn follows<K: Ordered + Owned, T: Owned>(
  sources: [List<Entry<K, T>>],
  cursor: Cursor<K>,
  page: Page<K, T>,
) -> Bool {
  any places: List<Place> { is_next_stretch(sources, cursor, page, places) }
}

spec fn is_at_end<K: Owned, T: Owned>(sources: [List<Entry<K, T>>], cursor: Cursor<K>) -> Bool {
  every at, items in sources { shown_count(cursor, at) == items.size }
}

spec fn is_right<K: Ordered + Owned, T: Owned>(
  sources: [List<Entry<K, T>>],
  cursor: Cursor<K>,
  size: Int,
  outcome: Outcome<K, T>,
) -> Bool {
  match outcome {
    :full(page) => follows(sources, cursor, page) and page.items.size == size
    :last(page) =>
      follows(sources, cursor, page) and page.items.size <= size and is_at_end(sources, page.cursor)
    :partial(page, needs) =>
      follows(sources, cursor, page) and page.items.size < size and needs.size > 0
  }
}

// One stretch and the next make a longer one, so any number of pages do.
pub proof fn pages_join<K: Ordered + Owned, T: Owned>(
  sources: [List<Entry<K, T>>],
  cursor: Cursor<K>,
  first: Page<K, T>,
  second: Page<K, T>,
  joined: Page<K, T>,
) {
  require follows(sources, cursor, first), follows(sources, first.cursor, second)
  require identical(joined.items, first.items + second.items),
    identical(joined.cursor, second.cursor)
  claim follows(sources, cursor, joined)

  prove every a: List<Place> {
    every b: List<Place> {
      if is_next_stretch(sources, cursor, first, a)
          and is_next_stretch(sources, first.cursor, second, b) {
        follows(sources, cursor, joined)
      }
    }
  } by {
    prove is_next_stretch(sources, cursor, joined, a + b)
  }
}

// A stretch from the start to the end is the full merge: every item, once, in merged order.
pub proof fn start_to_end_is_everything<K: Ordered + Owned, T: Owned>(
  sources: [List<Entry<K, T>>],
  start: Cursor<K>,
  page: Page<K, T>,
) {
  require every mark in start.marks { mark.position is none }
  require follows(sources, start, page), is_at_end(sources, page.cursor)
  claim any places: List<Place> {
    has_values_at(sources, page.items, places)
      and is_in_merged_order(sources, start.order, places)
      and every place: Place { places.has(place) == exists_in(sources, place) }
  }
}
