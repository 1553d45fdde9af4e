// The terms in which the claims about lanes are written. None of this is compiled.

part of mergepage

spec fn is_on_hand<K: Owned, T: Owned>(lanes: [Lane<K, T>], place: Place) -> Bool {
  place.source < lanes.size
    and lanes[place.source].start() <= place.offset < lanes[place.source].end()
}

spec fn key_on_hand<K: Owned, T: Owned>(lanes: [Lane<K, T>], place: Place) -> K {
  require is_on_hand(lanes, place)

  lanes[place.source].entries[place.offset - lanes[place.source].start()].key
}

spec fn precedes_on_hand<K: Ordered + Owned, T: Owned>(
  lanes: [Lane<K, T>],
  order: Order,
  a: Place,
  b: Place,
) -> Bool {
  is_on_hand(lanes, a)
    and is_on_hand(lanes, b)
    and ranks_before(order, key_on_hand(lanes, a), a, key_on_hand(lanes, b), b)
}

spec fn are_sorted<K: Ordered + Owned, T: Owned>(lanes: [Lane<K, T>], order: Order) -> Bool {
  every lane in lanes {
    every j in 0..lane.entries.size {
      every i in 0..j {
        not sorts_before(order, lane.entries[j].key, lane.entries[i].key)
      }
    }
  }
}

spec fn is_in_lane_order<K: Ordered + Owned, T: Owned>(
  lanes: [Lane<K, T>],
  order: Order,
  places: [Place],
) -> Bool {
  every j in 0..places.size {
    every i in 0..j { precedes_on_hand(lanes, order, places[i], places[j]) }
  }
}

// The places are in merged order, and every other entry on hand comes after them.
spec fn leads_the_lanes<K: Ordered + Owned, T: Owned>(
  lanes: [Lane<K, T>],
  order: Order,
  places: [Place],
) -> Bool {
  is_in_lane_order(lanes, order, places) and every other: Place {
    if is_on_hand(lanes, other) and not places.has(other) {
      every place in places { precedes_on_hand(lanes, order, place, other) }
    }
  }
}

// The place precedes an item with the source's last known key that comes just after its lane.
spec fn is_safe_from<K: Ordered + Owned + Copy, T: Owned>(
  lanes: [Lane<K, T>],
  order: Order,
  place: Place,
  source: Size,
) -> Bool {
  source < lanes.size
    and is_on_hand(lanes, place)
    and lanes[source].position_at(lanes[source].end()) is some(frontier)
    and ranks_before(order, key_on_hand(lanes, place), place, frontier.key, Place {
      source,
      offset: lanes[source].end(),
    })
}
