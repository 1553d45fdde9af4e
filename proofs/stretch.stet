// Lemmas that carry what's known of the lanes over to the whole sources.

part of mergepage

spec fn are_windows<K: Ordered + Owned, T: Owned>(
  lanes: [Lane<K, T>],
  sources: [List<Entry<K, T>>],
  order: Order,
) -> Bool {
  lanes.size == sources.size and every at, lane in lanes {
    is_sorted_in(order, sources[at])
      and is_position_in(lane.after, sources[at])
      and lane.end() <= sources[at].size
      and (lane.has_more() or lane.end() == sources[at].size)
      and (if lane.next is :key(key) {
        lane.end() < sources[at].size and sources[at][lane.end()].key == key
      })
      and every offset in lane.start()..lane.end() {
        identical(sources[at][offset], lane.entries[offset - lane.start()])
      }
  }
}

proof fn windows_are_sorted<K: Ordered + Owned, T: Owned>(
  lanes: [Lane<K, T>],
  sources: [List<Entry<K, T>>],
  order: Order,
) {
  require are_windows(lanes, sources, order)
  claim are_sorted(lanes, order)
}

proof fn released_page_follows<K: Ordered + Owned + Copy, T: Owned>(
  lanes: [Lane<K, T>],
  sources: [List<Entry<K, T>>],
  cursor: Cursor<K>,
  places: [Place],
  page: Page<K, T>,
) {
  require are_windows(lanes, sources, cursor.order), is_released(lanes, cursor, places, page)
  require starts_at(lanes, cursor)
  require leads_the_lanes(lanes, cursor.order, places), are_certain(lanes, cursor.order, places)
  claim follows(sources, cursor, page)
}
