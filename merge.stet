// Merges the entries on hand, and works out how far that order is certain.

part of mergepage

// One of a lane's entries, chosen for the page.
data Pick { lane: Size, index: Size }

// Whether key a from one lane goes before key b from another. The earlier lane wins a tie.
fn Order.goes_first<K: Ordered>(self, a: K, a_lane: Size, b: K, b_lane: Size) -> Bool {
  if a_lane <= b_lane { not @is_before(b, a) } else { @is_before(a, b) }
}

// Returns the first `size` entries on hand in merged order, whatever is still unfetched.
fn merge<K: Ordered + Owned, T: Owned>(
  lanes: [Lane<K, T>],
  order: Order,
  size: PageSize,
) -> List<Pick> {
  var picks = List<Pick>(), taken = List.filled(lanes.size, Size(0))
  while picks.size < size {
    pick = first_waiting(lanes, order, taken) else break
    picks.push(pick)
    taken[pick.lane] += 1
  }

  picks
}

// Returns the first of the entries that haven't been taken. With only several sources, a scan is
// quicker than keeping a heap.
fn first_waiting<K: Ordered + Owned, T: Owned>(
  lanes: [Lane<K, T>],
  order: Order,
  taken: [Size],
) -> Pick? {
  require taken.size == lanes.size

  var first: Pick? = none
  for at, lane in lanes {
    entry = lane.entries.get(taken[at]) else continue
    if first is some(pick)
        and not order.is_before(entry.key, lanes[pick.lane].entries[pick.index].key) {
      continue
    }

    first = Pick { lane: at, index: taken[at] }
  }

  first
}

// Counts the leading picks that no unfetched item of one lane could precede. All that's known of
// those items is that they don't come before the lane's last known key, which they may equal.
fn safe_count<K: Ordered + Owned + Copy, T: Owned>(
  lanes: [Lane<K, T>],
  order: Order,
  picks: [Pick],
  at: Size,
) -> Size {
  frontier = lanes[at].position_at(lanes[at].end()) else return 0
  for count, pick in picks {
    key = lanes[pick.lane].entries[pick.index].key
    if not order.goes_first(key, pick.lane, frontier.key, at) { return count }
  }

  picks.size
}
