// Merges the entries on hand, and works out how far that order is certain.

part of mergepage

// Where an item is. The source is an index into the cursor's marks, and so into the lanes. The
// offset counts the items before it in that source.
data Place { source: Size, offset: Size }

// Returns the first `size` entries on hand in merged order, whatever is still unfetched.
fn merge<K: Ordered + Owned, T: Owned>(
  lanes: [Lane<K, T>],
  order: Order,
  size: PageSize,
) -> List<Place> {
  claim result.size <= size
  claim every place in result { is_on_hand(lanes, place) }
  claim every i, place in result { place.offset - lanes[place.source].start() <= i }
  claim skips_none(lanes, result)
  claim if are_sorted(lanes, order) { leads_the_lanes(lanes, order, result) }
  claim result.size == size or every at, lane in lanes {
    every offset in lane.start()..lane.end() { result.has(Place { source: at, offset }) }
  }

  var places = List<Place>(), offsets = lanes.map(lane => lane.start())
  while places.size < size {
    invariant every at, lane in lanes { lane.start() <= offsets[at] <= lane.end() }

    invariant every at, lane in lanes {
      every offset in lane.start()..offsets[at] { places.has(Place { source: at, offset }) }
    }

    // Each lane is read in its own order, whatever its keys are.
    invariant skips_none(lanes, places)
    invariant every place in places { place.offset < offsets[place.source] }
    invariant if are_sorted(lanes, order) { is_in_lane_order(lanes, order, places) }
    invariant if are_sorted(lanes, order) {
      every place in places {
        every at, lane in lanes {
          every offset in offsets[at]..lane.end() {
            precedes_on_hand(lanes, order, place, Place { source: at, offset })
          }
        }
      }
    }

    decreases size - places.size

    place = first_waiting(lanes, order, offsets) else break
    places.push(place)
    offsets[place.source] += 1
  }

  places
}

// Returns the first of the entries at these offsets. With only several sources, a scan is simpler
// than a heap and about as quick.
fn first_waiting<K: Ordered + Owned, T: Owned>(
  lanes: [Lane<K, T>],
  order: Order,
  offsets: [Size],
) -> Place? {
  require offsets.size == lanes.size
  claim if result is some(place) {
    is_on_hand(lanes, place) and place.offset == offsets[place.source]
  }

  claim every at, lane in lanes {
    if lane.holds(offsets[at]) {
      result is some(place)
        and (place.source == at
          or precedes_on_hand(lanes, order, place, Place { source: at, offset: offsets[at] }))
    }
  }

  var first: Place? = none
  for source, lane in lanes {
    invariant if first is some(place) {
      place.source < source and is_on_hand(lanes, place) and place.offset == offsets[place.source]
    }

    if not lane.holds(offsets[source]) { continue }
    place = Place { source, offset: offsets[source] }

    // An earlier source wins a tie.
    if first is some(best)
        and not order.is_before(entry_at(lanes, place).key, entry_at(lanes, best).key) {
      continue
    }

    first = place
  }

  first
}

// Counts the leading places that no unfetched item of a source could precede. All that's known of
// those items is that they don't come before its lane's frontier, which they may equal.
fn safe_count<K: Ordered + Owned + Copy, T: Owned>(
  lanes: [Lane<K, T>],
  order: Order,
  places: [Place],
  source: Size,
) -> Size {
  require source < lanes.size
  claim result <= places.size
  claim every at in 0..result { is_safe_from(lanes, order, places[at], source) }
  claim result == places.size or not is_safe_from(lanes, order, places[result], source)

  frontier = lanes[source].frontier() else return 0
  for count, place in places {
    key = entry_at(lanes, place).key
    is_safe = if place.source <= source {
      not order.is_before(frontier, key)
    } else {
      order.is_before(key, frontier)
    }

    if not is_safe { return count }
  }

  places.size
}

fn entry_at<K: Owned, T: Owned>(lanes: [Lane<K, T>], place: Place) -> read Entry<K, T> {
  lane = lanes[place.source]
  lane.entries[place.offset - lane.start()]
}
