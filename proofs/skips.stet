// Lemmas that a page of any feed holds just the fetched items that its cursor moves past.

part of mergepage

// Each place comes once, and after all of those before it in its lane. The lanes needn't be sorted.
spec fn skips_none<K: Owned, T: Owned>(lanes: [Lane<K, T>], places: [Place]) -> Bool {
  places.all_distinct(place => place) and every i, place in places {
    is_on_hand(lanes, place) and every offset in lanes[place.source].start()..place.offset {
      any j in 0..i { places[j] == Place { source: place.source, offset } }
    }
  }
}

proof fn released_page_passes_just_its_items<K: Owned + Copy, T: Owned>(
  lanes: [Lane<K, T>],
  cursor: Cursor<K>,
  batches: [Batch<K, T>],
  size: PageSize,
  places: [Place],
  page: Page<K, T>,
) {
  require are_gathered(lanes, cursor, batches, size), is_released(lanes, cursor, places, page)
  require skips_none(lanes, places)
  claim passes_just(cursor, batches, page, places)
}
