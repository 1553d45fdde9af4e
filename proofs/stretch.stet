// Lemmas that carry what's known of the lanes over to the whole sources.

part of mergepage

spec fn are_windows<K: Ordered + Owned, T: Owned>(
  lanes: [Lane<K, T>],
  sources: [List<Entry<K, T>>],
  order: Order,
) -> Bool {
  lanes.size == sources.size and every at, lane in lanes {
    is_sorted_in(order, sources[at])
      and is_position_in(lane.after, sources[at])
      and lane.end() <= sources[at].size
      and (lane.has_more() or lane.end() == sources[at].size)
      and (if lane.next is :key(key) {
        lane.end() < sources[at].size and sources[at][lane.end()].key == key
      })
      and every offset in lane.start()..lane.end() {
        identical(sources[at][offset], lane.entries[offset - lane.start()])
      }
  }
}

proof fn windows_are_sorted<K: Ordered + Owned, T: Owned>(
  lanes: [Lane<K, T>],
  sources: [List<Entry<K, T>>],
  order: Order,
) {
  require are_windows(lanes, sources, order)
  claim are_sorted(lanes, order)
}

proof fn released_page_follows<K: Ordered + Owned + Copy, T: Owned>(
  lanes: [Lane<K, T>],
  sources: [List<Entry<K, T>>],
  cursor: Cursor<K>,
  places: [Place],
  page: Page<K, T>,
) {
  require are_windows(lanes, sources, cursor.order), is_released(lanes, cursor, places, page)
  require starts_at(lanes, cursor)
  require leads_the_lanes(lanes, cursor.order, places), are_certain(lanes, cursor.order, places)
  claim follows(sources, cursor, page)
}

// The page takes the cursor past all of every lane, and `last` is that page with nothing
// remembered.
spec fn is_last_page<K: Owned, T: Owned>(
  lanes: [Lane<K, T>],
  page: Page<K, T>,
  last: Page<K, T>,
) -> Bool {
  identical(last.items, page.items)
    and has_same_positions(last.cursor, page.cursor)
    and (every mark in last.cursor.marks { mark.next is :unknown })
    and every at, lane in lanes {
      not lane.has_more() and shown_count(page.cursor, at) == lane.end()
    }
}

proof fn last_page_ends_the_feed<K: Ordered + Owned, T: Owned>(
  lanes: [Lane<K, T>],
  sources: [List<Entry<K, T>>],
  cursor: Cursor<K>,
  page: Page<K, T>,
  last: Page<K, T>,
) {
  require are_windows(lanes, sources, cursor.order), follows(sources, cursor, page)
  require is_last_page(lanes, page, last)
  claim follows(sources, cursor, last), is_at_end(sources, last.cursor)
}
