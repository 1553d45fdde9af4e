// Lemmas that carry what the lanes' merge leaves waiting over to the batches and the whole sources.

part of mergepage

spec fn are_lanes_of<K: Ordered + Owned, T: Owned>(
  lanes: [Lane<K, T>],
  sources: [List<Entry<K, T>>],
  cursor: Cursor<K>,
  batches: [Batch<K, T>],
  size: Int,
) -> Bool {
  starts_at(lanes, cursor)
    and are_windows(lanes, sources, cursor.order)
    and every at, lane in lanes {
      has_all_that_fits(lane, cursor.marks[at], batches, size)
        and known_count(cursor.marks[at], batches) <= sources[at].size
    }
}

spec fn is_need_of<K: Ordered + Owned + Copy, T: Owned>(
  lanes: [Lane<K, T>],
  cursor: Cursor<K>,
  places: [Place],
  size: Int,
  source: Size,
  need: Need<K>,
) -> Bool {
  source < lanes.size
    and source < cursor.marks.size
    and lanes[source].has_more()
    and need.source == cursor.marks[source].source
    and need.order == cursor.order
    and identical(need.after, position_on_hand(lanes[source], lanes[source].end()))
    and is_safe_count(lanes, cursor.order, places, source, size - need.amount)
}

// The source has ended, or can't hold the page up, or is asked for more.
spec fn is_provided_for<K: Ordered + Owned + Copy, T: Owned>(
  lanes: [Lane<K, T>],
  cursor: Cursor<K>,
  places: [Place],
  size: Int,
  source: Size,
  needs: [Need<K>],
) -> Bool {
  source < lanes.size
    and (not lanes[source].has_more()
      or is_safe_count(lanes, cursor.order, places, source, size)
      or any need in needs { is_need_of(lanes, cursor, places, size, source, need) })
}

spec fn are_needs_of<K: Ordered + Owned + Copy, T: Owned>(
  lanes: [Lane<K, T>],
  cursor: Cursor<K>,
  places: [Place],
  size: Int,
  needs: [Need<K>],
) -> Bool {
  (every need in needs {
    any source in 0..lanes.size { is_need_of(lanes, cursor, places, size, source, need) }
  })
    and (every source in 0..lanes.size {
      is_provided_for(lanes, cursor, places, size, source, needs)
    })
    and needs.all_distinct(need => need.source)
    and every j in 0..needs.size {
      every i in 0..j { needs[i].amount >= needs[j].amount }
    }
}

// Each of the first `count` sources that could hold the page up has one shortfall, and no other
// has.
spec fn are_shortfalls_of<K: Ordered + Owned + Copy, T: Owned>(
  lanes: [Lane<K, T>],
  order: Order,
  places: [Place],
  size: Int,
  count: Size,
  shortfalls: [Shortfall<K>],
) -> Bool {
  count <= lanes.size
    and (every shortfall in shortfalls {
      shortfall.source < count
        and lanes[shortfall.source].has_more()
        and identical(shortfall.frontier, last_known_key(lanes[shortfall.source]))
        and is_safe_count(lanes, order, places, shortfall.source, size - shortfall.amount)
    })
    and (every source in 0..count {
      not lanes[source].has_more()
        or is_safe_count(lanes, order, places, source, size)
        or any shortfall in shortfalls { shortfall.source == source }
    })
    and shortfalls.all_distinct(shortfall => shortfall.source)
}

spec fn is_safe_count<K: Ordered + Owned + Copy, T: Owned>(
  lanes: [Lane<K, T>],
  order: Order,
  places: [Place],
  source: Size,
  count: Int,
) -> Bool {
  0 <= count <= places.size
    and (every at in 0..count { is_safe_from(lanes, order, places[at], source) })
    and (count == places.size or not is_safe_from(lanes, order, places[count], source))
}

// What `merge` returns.
spec fn is_merge_of<K: Ordered + Owned, T: Owned>(
  lanes: [Lane<K, T>],
  order: Order,
  size: Int,
  places: [Place],
) -> Bool {
  places.size <= size
    and leads_the_lanes(lanes, order, places)
    and (every i, place in places {
      is_on_hand(lanes, place) and place.offset - lanes[place.source].start() <= i
    })
    and (places.size == size or every place: Place {
      if is_on_hand(lanes, place) { places.has(place) }
    })
}

// A lane that was cut at the page's size would fill the page, so cutting it hides nothing here.
proof fn safe_places_are_those_ahead<K: Ordered + Owned + Copy, T: Owned>(
  lanes: [Lane<K, T>],
  sources: [List<Entry<K, T>>],
  cursor: Cursor<K>,
  batches: [Batch<K, T>],
  size: PageSize,
  places: [Place],
  source: Size,
  count: Int,
) {
  require are_lanes_of(lanes, sources, cursor, batches, size),
    is_merge_of(lanes, cursor.order, size, places)
  require source < lanes.size,
    is_safe_count(lanes, cursor.order, places, source, count),
    count < size
  claim lanes[source].end() == known_count(cursor.marks[source], batches)
  claim are_just_those_ahead(sources, cursor, batches, source, places[..count])

  prove every place: Place {
    if is_safe_from(lanes, cursor.order, place, source) { places[..count].has(place) }
  }

  prove every at, lane in lanes {
    if lane.entries.size == size {
      not is_safe_from(lanes, cursor.order, Place { source: at, offset: lane.end() - 1 }, source)
    }
  }

  prove every place: Place {
    if is_on_hand(lanes, place) {
      is_safe_from(lanes, cursor.order, place, source)
        == is_ahead_of(sources, cursor, batches, place, source)
    }
  }
}

// Whatever is certain is ahead of the source that's asked for first, and the page has all of that.
proof fn partial_page_has_all_that_is_certain<K: Ordered + Owned + Copy, T: Owned>(
  lanes: [Lane<K, T>],
  sources: [List<Entry<K, T>>],
  cursor: Cursor<K>,
  batches: [Batch<K, T>],
  size: PageSize,
  places: [Place],
  needs: [Need<K>],
  page: Page<K, T>,
) {
  require are_lanes_of(lanes, sources, cursor, batches, size),
    is_merge_of(lanes, cursor.order, size, places)
  require are_needs_of(lanes, cursor, places, size, needs), needs.size > 0
  require 0 <= size - needs[0].amount <= places.size,
    is_released(lanes, cursor, places[..size - needs[0].amount], page)
  claim not is_known_end(cursor, batches, page)
  claim every place: Place {
    if is_certain(sources, cursor, batches, place) {
      place.offset < shown_count(page.cursor, place.source)
    }
  }

  prove every source in 0..lanes.size {
    if is_need_of(lanes, cursor, places, size, source, needs[0]) {
      not has_ended(cursor.marks[source], batches)
        and are_just_those_ahead(sources, cursor, batches, source, places[..size - needs[0].amount])
    }
  } by {
    safe_places_are_those_ahead(
      lanes,
      sources,
      cursor,
      batches,
      size,
      places,
      source,
      size - needs[0].amount,
    )
  }
}

proof fn needs_are_right<K: Ordered + Owned + Copy, T: Owned>(
  lanes: [Lane<K, T>],
  sources: [List<Entry<K, T>>],
  cursor: Cursor<K>,
  batches: [Batch<K, T>],
  size: PageSize,
  places: [Place],
  needs: [Need<K>],
) {
  require are_lanes_of(lanes, sources, cursor, batches, size),
    is_merge_of(lanes, cursor.order, size, places)
  require are_needs_of(lanes, cursor, places, size, needs)
  claim are_right_needs(sources, cursor, batches, size, needs)

  prove every need in needs {
    every source in 0..lanes.size {
      if is_need_of(lanes, cursor, places, size, source, need) {
        is_right_need(sources, cursor, batches, size, source, need)
      }
    }
  } by {
    safe_places_are_those_ahead(
      lanes,
      sources,
      cursor,
      batches,
      size,
      places,
      source,
      size - need.amount,
    )
  }

  prove every source in 0..lanes.size {
    if is_safe_count(lanes, cursor.order, places, source, size) {
      is_crowded_out(sources, cursor, batches, size, source)
    }
  }

  prove every source, lane in lanes {
    if not lane.has_more() { has_ended(cursor.marks[source], batches) }
  }
}
