// Turns the lanes into a page, its cursor and its needs.

part of mergepage

fn Cursor.page_from<K: Ordered + Owned + Copy, T: Owned + Copy>(
  self,
  lanes: [Lane<K, T>],
  size: PageSize,
) -> Outcome<K, T> {
  require lanes.size == @marks.size
  claim is_outcome_of(lanes, self, size, result)

  merged = merge(lanes, @order, size)
  needs = @needs(lanes, merged, size)

  // A need makes the page partial. Each asks for the places that its source could still take, which
  // are the page's last. The first asks for the most, so the places before those are certain.
  if needs.first() is some(largest) {
    page = @release(lanes, merged[..size - largest.amount])
    proof partial_page_is_right(lanes, self, size, merged, needs, page)
    return :partial(page, needs)
  }

  // With no need, all that was merged is certain, and it fills the page unless nothing is left.
  page = @release(lanes, merged)
  if page.cursor.has_more_in(lanes) {
    proof full_page_is_right(lanes, self, size, merged, page)
    return :full(page)
  }

  // Polling from the last cursor has to ask every source.
  spec before = page
  last = Page { ..page, cursor: page.cursor.forget_all() }
  proof last_page_is_right(lanes, self, size, merged, before, last)
  :last(last)
}

// Whether some source may go on after its lane, or has an entry there that's still to be shown.
fn Cursor.has_more_in<K: Owned, T: Owned>(self, lanes: [Lane<K, T>]) -> Bool {
  require lanes.size == @marks.size

  for at, lane in lanes {
    if lane.has_more() or offset_of(@marks[at].position) < lane.end() { return true }
  }

  false
}

// A source's unfetched items could take every place on the page that isn't safe from them, so
// that's how many it's asked for. The one that's asked for most is the first to hold the page up.
fn Cursor.needs<K: Ordered + Owned + Copy, T: Owned>(
  self,
  lanes: [Lane<K, T>],
  places: [Place],
  size: PageSize,
) -> List<Need<K>> {
  require lanes.size == @marks.size, are_on_hand(lanes, places), places.size <= size
  claim are_needs_of(lanes, self, places, size, result)
  claim if @remembers { are_in_frontier_order(lanes, self, result) }

  var shortfalls = List<Shortfall<K>>()
  for source, lane in lanes {
    invariant are_shortfalls_of(lanes, @order, places, size, source, shortfalls)

    if not lane.has_more() { continue }
    safe = safe_count(lanes, @order, places, source)
    if safe < size {
      shortfalls.push(Shortfall { source, frontier: lane.frontier(), amount: size - safe })
    }
  }

  // Both orders put the largest amount first, and differ only among equal amounts.
  if @remembers {
    shortfalls.sort_with((a, b) => a.is_sooner(b, @order))
  } else {
    shortfalls.sort_by(shortfall => -shortfall.amount)
  }

  prove are_shortfalls_of(lanes, @order, places, size, lanes.size, shortfalls)
  prove every j in 0..shortfalls.size {
    every i in 0..j { shortfalls[i].amount >= shortfalls[j].amount }
  }

  prove if @remembers {
    every j in 0..shortfalls.size {
      every i in 0..j {
        has_earlier_frontier(lanes, @order, shortfalls[i].source, shortfalls[j].source)
      }
    }
  }

  shortfalls.map(shortfall => {
    lane = lanes[shortfall.source]
    after = lane.position_at(lane.end())
    Need { source: @marks[shortfall.source].source, order: @order, after, amount: shortfall.amount }
  })
}

// A need, with its source's index and its lane's frontier.
data Shortfall<K: Owned> { source: Size, frontier: K?, amount: PageSize }

// Whether this source's unfetched items could first appear before the other's.
fn Shortfall.is_sooner<K: Ordered + Owned>(self, other: Shortfall<K>, order: Order) -> Bool {
  if @frontier == other.frontier { return @source < other.source }
  key = @frontier else return true
  other.frontier is some(other_key) and order.is_before(key, other_key)
}

// Makes a page of these places, and moves each source's mark to the last of its items there.
fn Cursor.release<K: Owned + Copy, T: Owned + Copy>(
  self,
  lanes: [Lane<K, T>],
  places: [Place],
) -> Page<K, T> {
  require lanes.size == @marks.size, are_on_hand(lanes, places)
  claim is_released(lanes, self, places, result)

  var offsets = lanes.map(lane => lane.start())
  for count, place in places {
    invariant offsets.size == lanes.size
    invariant every at, lane in lanes { is_after_last(lane, at, places[..count], offsets[at]) }

    offsets[place.source] = max(offsets[place.source], place.offset + 1)
  }

  var marks = @marks
  for at, lane in lanes {
    marks[at].position = lane.position_at(offsets[at])
    if @remembers { marks[at].next = lane.next_at(offsets[at]) }
  }

  items = places.map(place => entry_at(lanes, place).value)
  Page { items, cursor: Cursor { order: @order, marks, remembers: @remembers } }
}

// A `require` may be tested at run time, so it can't call the spec function `is_on_hand`. A
// `proved require` could, but mergepage.stet says why there are none.
fn are_on_hand<K: Owned, T: Owned>(lanes: [Lane<K, T>], places: [Place]) -> Bool {
  places.all(place => lanes.get(place.source) is some(lane) and lane.holds(place.offset))
}
