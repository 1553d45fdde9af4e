// The terms in which the claims about lanes are written. None of this is compiled.

part of mergepage

spec fn is_on_hand<K: Owned, T: Owned>(lanes: [Lane<K, T>], place: Place) -> Bool {
  place.source < lanes.size
    and lanes[place.source].start() <= place.offset < lanes[place.source].end()
}

spec fn key_on_hand<K: Owned, T: Owned>(lanes: [Lane<K, T>], place: Place) -> K {
  require is_on_hand(lanes, place)

  lanes[place.source].entries[place.offset - lanes[place.source].start()].key
}

spec fn precedes_on_hand<K: Ordered + Owned, T: Owned>(
  lanes: [Lane<K, T>],
  order: Order,
  a: Place,
  b: Place,
) -> Bool {
  is_on_hand(lanes, a)
    and is_on_hand(lanes, b)
    and ranks_before(order, key_on_hand(lanes, a), a, key_on_hand(lanes, b), b)
}

spec fn are_sorted<K: Ordered + Owned, T: Owned>(lanes: [Lane<K, T>], order: Order) -> Bool {
  every lane in lanes {
    every j in 0..lane.entries.size {
      every i in 0..j {
        not sorts_before(order, lane.entries[j].key, lane.entries[i].key)
      }
    }
  }
}

spec fn is_in_lane_order<K: Ordered + Owned, T: Owned>(
  lanes: [Lane<K, T>],
  order: Order,
  places: [Place],
) -> Bool {
  every j in 0..places.size {
    every i in 0..j { precedes_on_hand(lanes, order, places[i], places[j]) }
  }
}

// The places are in merged order, and every other entry on hand comes after them.
spec fn leads_the_lanes<K: Ordered + Owned, T: Owned>(
  lanes: [Lane<K, T>],
  order: Order,
  places: [Place],
) -> Bool {
  is_in_lane_order(lanes, order, places) and every other: Place {
    if is_on_hand(lanes, other) and not places.has(other) {
      every place in places { precedes_on_hand(lanes, order, place, other) }
    }
  }
}

spec fn last_known_key<K: Owned, T: Owned>(lane: Lane<K, T>) -> K? {
  if lane.next is :key(key) { key } else { position_on_hand(lane, lane.end())?.key }
}

// The place precedes an item with the source's last known key that comes just after its lane.
spec fn is_safe_from<K: Ordered + Owned + Copy, T: Owned>(
  lanes: [Lane<K, T>],
  order: Order,
  place: Place,
  source: Size,
) -> Bool {
  source < lanes.size
    and is_on_hand(lanes, place)
    and last_known_key(lanes[source]) is some(frontier)
    and ranks_before(order, key_on_hand(lanes, place), place, frontier, Place {
      source,
      offset: lanes[source].end(),
    })
}

// The lane's next key and its end come from what's remembered, if not from the source's batches.
spec fn is_known_of<K: Owned, T: Owned>(
  lane: Lane<K, T>,
  mark: Mark<K>,
  batches: [Batch<K, T>],
) -> Bool {
  (every i in 0..lane.entries.size {
    has_entry(batches, mark.source, lane.start() + i, lane.entries[i])
  })
    and (lane.has_more()
      or ends_at(batches, mark.source, lane.end())
      or (mark.next is :end and lane.entries.size == 0))
    and if lane.next is :key(key) { is_known_key(mark, batches, lane.end(), key) }
}

spec fn has_entry<K: Owned, T: Owned>(
  batches: [Batch<K, T>],
  source: Str,
  offset: Int,
  entry: Entry<K, T>,
) -> Bool {
  any batch in batches {
    batch.source == source
      and batch.start() <= offset < batch.end()
      and identical(batch.entries[offset - batch.start()], entry)
  }
}

spec fn ends_at<K: Owned, T: Owned>(batches: [Batch<K, T>], source: Str, offset: Int) -> Bool {
  any batch in batches {
    batch.source == source and not batch.has_more and batch.end() == offset
  }
}

spec fn are_gathered<K: Owned, T: Owned>(
  lanes: [Lane<K, T>],
  cursor: Cursor<K>,
  batches: [Batch<K, T>],
  size: Int,
) -> Bool {
  lanes.size <= cursor.marks.size and every at, lane in lanes {
    identical(lane.after, cursor.marks[at].position)
      and is_known_of(lane, cursor.marks[at], batches)
      and has_all_that_fits(lane, cursor.marks[at], batches, size)
  }
}

// No unfetched item of any source could precede one of these places.
spec fn are_certain<K: Ordered + Owned + Copy, T: Owned>(
  lanes: [Lane<K, T>],
  order: Order,
  places: [Place],
) -> Bool {
  every source, lane in lanes {
    if lane.has_more() {
      every place in places { is_safe_from(lanes, order, place, source) }
    }
  }
}

// The page has the values at these places, and each mark is just after the last of its source's.
spec fn is_released<K: Owned + Copy, T: Owned>(
  lanes: [Lane<K, T>],
  cursor: Cursor<K>,
  places: [Place],
  page: Page<K, T>,
) -> Bool {
  page.cursor.order == cursor.order
    and page.cursor.remembers == cursor.remembers
    and page.cursor.marks.size == cursor.marks.size
    and lanes.size == cursor.marks.size
    and page.items.size == places.size
    and (every i, place in places {
      is_on_hand(lanes, place)
        and identical(
          page.items[i],
          lanes[place.source].entries[place.offset - lanes[place.source].start()].value,
        )
    })
    and every at, mark in page.cursor.marks {
      mark.source == cursor.marks[at].source
        and is_after_last(lanes[at], at, places, offset_of(mark.position))
        and identical(mark.position, lanes[at].position_at(offset_of(mark.position)))
        and if cursor.remembers {
          identical(mark.next, lanes[at].next_at(offset_of(mark.position)))
        }
    }
}

spec fn is_after_last<K: Owned, T: Owned>(
  lane: Lane<K, T>,
  source: Size,
  places: [Place],
  offset: Size,
) -> Bool {
  lane.start() <= offset <= lane.end()
    and (every place in places {
      if place.source == source { place.offset < offset }
    })
    and (offset == lane.start() or places.has(Place { source, offset: offset - 1 }))
}

spec fn starts_at<K: Owned, T: Owned>(lanes: [Lane<K, T>], cursor: Cursor<K>) -> Bool {
  lanes.size == cursor.marks.size
    and every at, lane in lanes { identical(lane.after, cursor.marks[at].position) }
}

spec fn is_unpassed<K: Ordered + Owned, T: Owned>(mark: Mark<K>, batch: Batch<K, T>) -> Bool {
  batch.source == mark.source and (not ends_behind(mark, batch) or ends_on_later_key(mark, batch))
}

spec fn position_on_hand<K: Owned, T: Owned>(lane: Lane<K, T>, offset: Int) -> Position<K>? {
  if offset <= lane.start() or offset > lane.end() { return lane.after }
  entry = lane.entries[offset - lane.start() - 1]
  Position { offset, key: entry.key, id: entry.id }
}

spec fn matches<K: Equal + Owned, T: Owned>(lane: Lane<K, T>, batch: Batch<K, T>) -> Bool {
  end_offset(batch) >= lane.start() and every offset in lane.start()..=lane.end() {
    if first_offset(batch) <= offset <= end_offset(batch) {
      position_on_hand(lane, offset) == position_by(batch, offset)
    }
  }
}

spec fn is_older<K: Owned, T: Owned>(batches: [Batch<K, T>], a: Size, b: Size) -> Bool {
  a < batches.size
    and b < batches.size
    and (first_offset(batches[a]) < first_offset(batches[b])
      or (first_offset(batches[a]) == first_offset(batches[b]) and a < b))
}

spec fn has_all_that_fits<K: Owned, T: Owned>(
  lane: Lane<K, T>,
  mark: Mark<K>,
  batches: [Batch<K, T>],
  size: Int,
) -> Bool {
  lane.end() == min(known_count(mark, batches), lane.start() + size)
    and lane.has_more() == (lane.end() < known_count(mark, batches) or not has_ended(mark, batches))
    and (lane.next is :key(_))
      == (lane.end() < known_count(mark, batches) or has_standing_key(mark, batches))
}
