// Turns the lanes into a page, its cursor and its needs.

part of mergepage

fn Cursor.page_from<K: Ordered + Owned + Copy, T: Owned + Copy>(
  self,
  lanes: [Lane<K, T>],
  size: PageSize,
) -> Outcome<K, T> {
  require lanes.size == @marks.size
  claim every sources: List<List<Entry<K, T>>> {
    if starts_at(lanes, self) and are_windows(lanes, sources, @order) {
      is_right(sources, self, size, result)
    }
  }

  claim every sources: List<List<Entry<K, T>>> {
    every batches: List<Batch<K, T>> {
      if are_lanes_of(lanes, sources, self, batches, size) {
        holds_nothing_back(sources, self, batches, result)
          and asks_for_just_enough(sources, self, batches, size, result)
          and asks_soonest_first(sources, self, batches, result)
      }
    }
  }

  claim every batches: List<Batch<K, T>> {
    if are_gathered(lanes, self, batches, size) {
      shows_all_that_it_passes(self, batches, result)
        and remembers_what_is_known(self, batches, result)
    }
  }

  merged = merge(lanes, @order, size)
  needs = @needs(lanes, merged, size)
  certain = if needs.first() is some(need) { merged[..size - need.amount] } else { merged[..] }
  page = @release(lanes, certain)
  prove skips_none(lanes, certain)
  prove every batches: List<Batch<K, T>> {
    if are_gathered(lanes, self, batches, size) {
      passes_just(self, batches, page, certain)
        and remembers_what_is_known(self, batches, :full(page))
    }
  } by {
    released_page_passes_just_its_items(lanes, self, batches, size, certain, page)
    released_page_remembers_what_is_known(lanes, self, batches, size, certain, page)
  }

  prove every sources: List<List<Entry<K, T>>> {
    if starts_at(lanes, self) and are_windows(lanes, sources, @order) {
      follows(sources, self, page)
    }
  } by {
    windows_are_sorted(lanes, sources, @order)
    released_page_follows(lanes, sources, self, certain, page)
  }

  prove every sources: List<List<Entry<K, T>>> {
    every batches: List<Batch<K, T>> {
      if are_lanes_of(lanes, sources, self, batches, size) and needs.size > 0 {
        holds_nothing_back(sources, self, batches, :partial(page, needs))
          and are_right_needs(sources, self, batches, size, needs)
          and asks_soonest_first(sources, self, batches, :partial(page, needs))
      }
    }
  } by {
    windows_are_sorted(lanes, sources, @order)
    partial_page_has_all_that_is_certain(lanes, sources, self, batches, size, merged, needs, page)
    needs_are_right(lanes, sources, self, batches, size, merged, needs)
    needs_are_soonest_first(lanes, sources, self, batches, size, merged, needs)
  }

  if not needs.is_empty() { return :partial(page, needs) }
  for at, lane in lanes {
    if lane.has_more() or offset_of(page.cursor.marks[at].position) < lane.end() {
      return :full(page)
    }
  }

  // Polling from the last cursor has to ask every source.
  spec before = page
  last = Page { ..page, cursor: page.cursor.forget_all() }
  prove is_last_page(lanes, before, last)
  prove every sources: List<List<Entry<K, T>>> {
    if starts_at(lanes, self) and are_windows(lanes, sources, @order) {
      follows(sources, self, last) and is_at_end(sources, last.cursor)
    }
  } by {
    last_page_ends_the_feed(lanes, sources, self, before, last)
  }

  prove every sources: List<List<Entry<K, T>>> {
    every batches: List<Batch<K, T>> {
      if are_lanes_of(lanes, sources, self, batches, size) { is_known_end(self, batches, last) }
    }
  } by {
    last_page_is_known_end(lanes, self, batches, size, before, last)
  }

  prove every batches: List<Batch<K, T>> {
    if are_gathered(lanes, self, batches, size) {
      passes_just(self, batches, last, certain) and is_known_end(self, batches, last)
    }
  } by {
    last_page_passes_the_same(lanes, self, batches, certain, before, last)
    last_page_is_known_end(lanes, self, batches, size, before, last)
  }

  :last(last)
}

// A source's unfetched items could take every place on the page that isn't safe from them, so
// that's how many it's asked for. The one that's asked for most is the first to hold the page up.
fn Cursor.needs<K: Ordered + Owned + Copy, T: Owned>(
  self,
  lanes: [Lane<K, T>],
  places: [Place],
  size: PageSize,
) -> List<Need<K>> {
  require lanes.size == @marks.size, are_on_hand(lanes, places), places.size <= size
  claim are_needs_of(lanes, self, places, size, result)
  claim if @remembers { are_in_frontier_order(lanes, self, result) }

  var shortfalls = List<Shortfall<K>>()
  for source, lane in lanes {
    invariant are_shortfalls_of(lanes, @order, places, size, source, shortfalls)

    if not lane.has_more() { continue }
    safe = safe_count(lanes, @order, places, source)
    if safe < size {
      shortfalls.push(Shortfall { source, frontier: lane.frontier(), amount: size - safe })
    }
  }

  // Both orders put the largest amount first, and differ only among equal amounts.
  if @remembers {
    shortfalls.sort_with((a, b) => a.is_sooner(b, @order))
  } else {
    shortfalls.sort_by(shortfall => -shortfall.amount)
  }

  prove are_shortfalls_of(lanes, @order, places, size, lanes.size, shortfalls)
  prove every j in 0..shortfalls.size {
    every i in 0..j { shortfalls[i].amount >= shortfalls[j].amount }
  }

  prove if @remembers {
    every j in 0..shortfalls.size {
      every i in 0..j {
        has_earlier_frontier(lanes, @order, shortfalls[i].source, shortfalls[j].source)
      }
    }
  }

  shortfalls.map(shortfall => {
    lane = lanes[shortfall.source]
    after = lane.position_at(lane.end())
    Need { source: @marks[shortfall.source].source, order: @order, after, amount: shortfall.amount }
  })
}

// A need, with its source's index and its lane's frontier.
data Shortfall<K: Owned> { source: Size, frontier: K?, amount: PageSize }

// Whether this source's unfetched items could first appear before the other's.
fn Shortfall.is_sooner<K: Ordered + Owned>(self, other: Shortfall<K>, order: Order) -> Bool {
  if @frontier == other.frontier { return @source < other.source }
  key = @frontier else return true
  other.frontier is some(other_key) and order.is_before(key, other_key)
}

// Makes a page of these places, and moves each source's mark to the last of its items there.
fn Cursor.release<K: Owned + Copy, T: Owned + Copy>(
  self,
  lanes: [Lane<K, T>],
  places: [Place],
) -> Page<K, T> {
  require lanes.size == @marks.size, are_on_hand(lanes, places)
  claim is_released(lanes, self, places, result)

  var offsets = lanes.map(lane => lane.start())
  for count, place in places {
    invariant offsets.size == lanes.size
    invariant every at, lane in lanes { is_after_last(lane, at, places[..count], offsets[at]) }

    offsets[place.source] = max(offsets[place.source], place.offset + 1)
  }

  var marks = @marks
  for at, lane in lanes {
    marks[at].position = lane.position_at(offsets[at])
    if @remembers { marks[at].next = lane.next_at(offsets[at]) }
  }

  items = places.map(place => entry_at(lanes, place).value)
  Page { items, cursor: Cursor { order: @order, marks, remembers: @remembers } }
}

// A `require` may be tested at run time, so it can't call the spec function `is_on_hand`. A
// `proved require` could, but mergepage.stet says why there are none.
fn are_on_hand<K: Owned, T: Owned>(lanes: [Lane<K, T>], places: [Place]) -> Bool {
  places.all(place => lanes.get(place.source) is some(lane) and lane.holds(place.offset))
}
