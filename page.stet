// Turns the lanes into a page, its cursor and its needs.

part of mergepage

fn Cursor.page_from<K: Ordered + Owned + Copy, T: Owned + Copy>(
  self,
  lanes: [Lane<K, T>],
  size: PageSize,
) -> Outcome<K, T> {
  require lanes.size == @marks.size
  claim every sources: List<List<Entry<K, T>>> {
    if starts_at(lanes, self) and are_windows(lanes, sources, @order) {
      is_right(sources, self, size, result)
    }
  }

  merged = merge(lanes, @order, size)
  needs = @needs(lanes, merged, size)
  certain = if needs.first() is some(need) { merged[..size - need.amount] } else { merged[..] }
  page = @release(lanes, certain)
  prove every sources: List<List<Entry<K, T>>> {
    if starts_at(lanes, self) and are_windows(lanes, sources, @order) {
      follows(sources, self, page)
    }
  } by {
    windows_are_sorted(lanes, sources, @order)
    released_page_follows(lanes, sources, self, certain, page)
  }

  if not needs.is_empty() { return :partial(page, needs) }
  for at, lane in lanes {
    if lane.has_more or offset_of(page.cursor.marks[at].position) < lane.end() {
      return :full(page)
    }
  }

  :last(page)
}

// A source's unfetched items could take every place on the page that isn't safe from them, so
// that's how many it's asked for. The one that's asked for most is the first to hold the page up.
fn Cursor.needs<K: Ordered + Owned + Copy, T: Owned>(
  self,
  lanes: [Lane<K, T>],
  places: [Place],
  size: PageSize,
) -> List<Need<K>> {
  require lanes.size == @marks.size, are_on_hand(lanes, places)
  claim every need in result { 0 <= size - need.amount <= places.size }
  claim every at, lane in lanes {
    if lane.has_more {
      size - (result.first()?.amount else 0) <= safe_count(lanes, @order, places, at)
    }
  }

  var needs = List<Need<K>>()
  for at, lane in lanes {
    invariant every need in needs { 0 <= size - need.amount <= places.size }
    invariant every source in 0..at {
      spec safe = safe_count(lanes, @order, places, source)
      if lanes[source].has_more and safe < size {
        any need in needs { need.amount == size - safe }
      }
    }

    if not lane.has_more { continue }
    safe = safe_count(lanes, @order, places, at)
    if safe < size {
      after = lane.position_at(lane.end())
      needs.push(Need { source: @marks[at].source, order: @order, after, amount: size - safe })
    }
  }

  needs.sort_by(need => -need.amount)
  needs
}

// Makes a page of these places, and moves each source's mark to the last of its items there.
fn Cursor.release<K: Owned + Copy, T: Owned + Copy>(
  self,
  lanes: [Lane<K, T>],
  places: [Place],
) -> Page<K, T> {
  require lanes.size == @marks.size, are_on_hand(lanes, places)
  claim is_released(lanes, self, places, result)

  var offsets = lanes.map(lane => lane.start())
  for count, place in places {
    invariant offsets.size == lanes.size
    invariant every at, lane in lanes { is_after_last(lane, at, places[..count], offsets[at]) }

    offsets[place.source] = max(offsets[place.source], place.offset + 1)
  }

  var marks = @marks
  for at, lane in lanes { marks[at].position = lane.position_at(offsets[at]) }

  items = places.map(place => entry_at(lanes, place).value)
  Page { items, cursor: Cursor { order: @order, marks } }
}

fn are_on_hand<K: Owned, T: Owned>(lanes: [Lane<K, T>], places: [Place]) -> Bool {
  places.all(place => lanes.get(place.source) is some(lane) and lane.holds(place.offset))
}
