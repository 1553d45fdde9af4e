// Lemmas on feeds that remember.

part of mergepage

spec fn has_earlier_frontier<K: Ordered + Owned, T: Owned>(
  lanes: [Lane<K, T>],
  order: Order,
  a: Size,
  b: Size,
) -> Bool {
  if a >= lanes.size or b >= lanes.size { return false }
  a_key = last_known_key(lanes[a]) else return last_known_key(lanes[b]) is not none or a < b
  b_key = last_known_key(lanes[b]) else return false
  if a_key == b_key { a < b } else { sorts_before(order, a_key, b_key) }
}

spec fn are_in_frontier_order<K: Ordered + Owned, T: Owned>(
  lanes: [Lane<K, T>],
  cursor: Cursor<K>,
  needs: [Need<K>],
) -> Bool {
  every j in 0..needs.size {
    every i in 0..j {
      every a, a_mark in cursor.marks {
        every b, b_mark in cursor.marks {
          if a_mark.source == needs[i].source and b_mark.source == needs[j].source {
            has_earlier_frontier(lanes, cursor.order, a, b)
          }
        }
      }
    }
  }
}

proof fn needs_are_soonest_first<K: Ordered + Owned + Copy, T: Owned>(
  lanes: [Lane<K, T>],
  sources: [List<Entry<K, T>>],
  cursor: Cursor<K>,
  batches: [Batch<K, T>],
  size: PageSize,
  places: [Place],
  needs: [Need<K>],
) {
  require are_lanes_of(lanes, sources, cursor, batches, size),
    is_merge_of(lanes, cursor.order, size, places)
  require are_needs_of(lanes, cursor, places, size, needs)
  require if cursor.remembers { are_in_frontier_order(lanes, cursor, needs) }
  claim if cursor.remembers { are_soonest_first(sources, cursor, batches, needs) }

  prove every need in needs {
    every source, mark in cursor.marks {
      if mark.source == need.source { lanes[source].end() == known_count(mark, batches) }
    }
  } by {
    safe_places_are_those_ahead(
      lanes,
      sources,
      cursor,
      batches,
      size,
      places,
      source,
      size - need.amount,
    )
  }

  prove every a in 0..lanes.size {
    every b in 0..lanes.size {
      if lanes[a].end() == known_count(cursor.marks[a], batches)
          and lanes[b].end() == known_count(cursor.marks[b], batches)
          and a != b
          and has_earlier_frontier(lanes, cursor.order, a, b) {
        could_go_on_sooner(sources, cursor, batches, a, b)
      }
    }
  }
}

// If a source that's crowded out could go on sooner, the other would be crowded out too.
proof fn crowded_out_source_goes_on_later<K: Ordered + Owned, T: Owned>(
  sources: [List<Entry<K, T>>],
  cursor: Cursor<K>,
  batches: [Batch<K, T>],
  size: PageSize,
  source: Size,
  need: Need<K>,
  other: Size,
) {
  require describes(cursor, batches, sources), other < cursor.marks.size, other != source
  require is_right_need(sources, cursor, batches, size, source, need)
  require is_crowded_out(sources, cursor, batches, size, other)
  claim could_go_on_sooner(sources, cursor, batches, source, other)

  prove every crowd: List<Place> {
    every ahead: List<Place> {
      if is_in_merged_order(sources, cursor.order, crowd)
          and crowd.size == size
          and (every place in crowd { is_ahead_of(sources, cursor, batches, place, other) })
          and are_just_those_ahead(sources, cursor, batches, source, ahead)
          and not could_go_on_sooner(sources, cursor, batches, source, other) {
        size <= ahead.size
      }
    }
  } by {
    pigeonhole(crowd, place => place, ahead)
  }
}

proof fn first_need_is_next<K: Ordered + Owned, T: Owned>(
  sources: [List<Entry<K, T>>],
  cursor: Cursor<K>,
  batches: [Batch<K, T>],
  size: PageSize,
  source: Size,
  page: Page<K, T>,
  needs: [Need<K>],
) {
  require describes(cursor, batches, sources), follows(sources, cursor, page)
  require source < cursor.marks.size, has_standing_key(cursor.marks[source], batches)
  require shown_count(page.cursor, source) == shown_count(cursor, source)
  require every place: Place {
    if is_certain(sources, cursor, batches, place) {
      place.offset < shown_count(page.cursor, place.source)
    }
  }

  require are_right_needs(sources, cursor, batches, size, needs)
  require are_soonest_first(sources, cursor, batches, needs)
  require needs.size > 0, needs[0].source == cursor.marks[source].source

  spec next = Place { source, offset: count_behind(cursor.marks[source].position) }
  claim comes_next(sources, page.cursor, next)

  prove every other, mark in cursor.marks {
    if other != source and not has_ended(mark, batches) {
      could_go_on_sooner(sources, cursor, batches, source, other)
    }
  } by {
    if is_crowded_out(sources, cursor, batches, size, other) {
      crowded_out_source_goes_on_later(sources, cursor, batches, size, source, needs[0], other)
    }
  }

  prove every place: Place {
    if precedes(sources, cursor.order, place, next)
        and place.offset >= shown_count(cursor, place.source) {
      is_certain(sources, cursor, batches, place)
    }
  } by {
    prove is_waiting(cursor, batches, place)
  }
}
