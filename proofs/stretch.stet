// Lemmas that carry what's known of the lanes over to the whole sources.

part of mergepage

spec fn are_windows<K: Ordered + Owned, T: Owned>(
  lanes: [Lane<K, T>],
  sources: [List<Entry<K, T>>],
  order: Order,
) -> Bool {
  lanes.size == sources.size and every at, lane in lanes {
    is_sorted_in(order, sources[at])
      and is_position_in(lane.after, sources[at])
      and lane.end() <= sources[at].size
      and (lane.has_more or lane.end() == sources[at].size)
      and every offset in lane.start()..lane.end() {
        identical(sources[at][offset], lane.entries[offset - lane.start()])
      }
  }
}

proof fn lanes_are_windows<K: Ordered + Owned, T: Owned>(
  lanes: [Lane<K, T>],
  cursor: Cursor<K>,
  batches: [Batch<K, T>],
  sources: [List<Entry<K, T>>],
) {
  require lanes.size == cursor.marks.size,
    are_gathered(lanes, cursor, batches),
    describes(cursor, batches, sources)
  claim are_windows(lanes, sources, cursor.order)
}

proof fn windows_are_sorted<K: Ordered + Owned, T: Owned>(
  lanes: [Lane<K, T>],
  sources: [List<Entry<K, T>>],
  order: Order,
) {
  require are_windows(lanes, sources, order)
  claim are_sorted(lanes, order)
}

proof fn prefix_leads<K: Ordered + Owned, T: Owned>(
  lanes: [Lane<K, T>],
  order: Order,
  places: [Place],
  count: Size,
) {
  require count <= places.size, leads_the_lanes(lanes, order, places)
  claim leads_the_lanes(lanes, order, places[..count])
}

proof fn released_page_follows<K: Ordered + Owned + Copy, T: Owned>(
  lanes: [Lane<K, T>],
  sources: [List<Entry<K, T>>],
  cursor: Cursor<K>,
  places: [Place],
  page: Page<K, T>,
) {
  require are_windows(lanes, sources, cursor.order), is_released(lanes, cursor, places, page)
  require starts_at(lanes, cursor)
  require leads_the_lanes(lanes, cursor.order, places), are_certain(lanes, cursor.order, places)
  claim follows(sources, cursor, page)

  prove has_values_at(sources, page.items, places)
  prove is_in_merged_order(sources, cursor.order, places)
  prove moves_over_exactly(cursor, page.cursor, places)
  prove precedes_the_rest(sources, page.cursor, places)
  prove points_into(page.cursor, sources)
  prove is_next_stretch(sources, cursor, page, places)
}
