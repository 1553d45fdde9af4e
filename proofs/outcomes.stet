// Lemmas that each of the three outcomes of `page_from` keeps the claims on `next_page`.

part of mergepage

// What `next_page` claims of its outcome, for any sources and batches that the lanes could be from.
spec fn is_outcome_of<K: Ordered + Owned, T: Owned>(
  lanes: [Lane<K, T>],
  cursor: Cursor<K>,
  size: Int,
  outcome: Outcome<K, T>,
) -> Bool {
  (every sources: List<List<Entry<K, T>>> {
    if starts_at(lanes, cursor) and are_windows(lanes, sources, cursor.order) {
      is_right(sources, cursor, size, outcome)
    }
  })
    and (every sources: List<List<Entry<K, T>>> {
      every batches: List<Batch<K, T>> {
        if are_lanes_of(lanes, sources, cursor, batches, size) {
          holds_nothing_back(sources, cursor, batches, outcome)
            and asks_for_just_enough(sources, cursor, batches, size, outcome)
            and asks_soonest_first(sources, cursor, batches, outcome)
        }
      }
    })
    and every batches: List<Batch<K, T>> {
      if are_gathered(lanes, cursor, batches, size) {
        shows_all_that_it_passes(cursor, batches, outcome)
          and remembers_what_is_known(cursor, batches, outcome)
      }
    }
}

// What `merge` and `needs` return.
spec fn are_merge_and_needs<K: Ordered + Owned + Copy, T: Owned>(
  lanes: [Lane<K, T>],
  cursor: Cursor<K>,
  size: Int,
  merged: [Place],
  needs: [Need<K>],
) -> Bool {
  merged.size <= size
    and skips_none(lanes, merged)
    and (if are_sorted(lanes, cursor.order) { is_merge_of(lanes, cursor.order, size, merged) })
    and are_needs_of(lanes, cursor, merged, size, needs)
    and if cursor.remembers { are_in_frontier_order(lanes, cursor, needs) }
}

// This much holds of any page whose items are the first of the merge, and certain.
proof fn certain_page_is_right<K: Ordered + Owned + Copy, T: Owned>(
  lanes: [Lane<K, T>],
  cursor: Cursor<K>,
  size: PageSize,
  certain: [Place],
  page: Page<K, T>,
) {
  require is_released(lanes, cursor, certain, page), skips_none(lanes, certain)
  require if are_sorted(lanes, cursor.order) {
    leads_the_lanes(lanes, cursor.order, certain) and are_certain(lanes, cursor.order, certain)
  }

  claim every batches: List<Batch<K, T>> {
    if are_gathered(lanes, cursor, batches, size) {
      passes_just(cursor, batches, page, certain)
        and remembers_what_is_known(cursor, batches, :full(page))
    }
  } by {
    released_page_passes_just_its_items(lanes, cursor, batches, size, certain, page)
  }

  claim every sources: List<List<Entry<K, T>>> {
    if starts_at(lanes, cursor) and are_windows(lanes, sources, cursor.order) {
      follows(sources, cursor, page)
    }
  } by {
    released_page_follows(lanes, sources, cursor, certain, page)
  }
}

proof fn partial_page_is_right<K: Ordered + Owned + Copy, T: Owned>(
  lanes: [Lane<K, T>],
  cursor: Cursor<K>,
  size: PageSize,
  merged: [Place],
  needs: List<Need<K>>,
  page: Page<K, T>,
) {
  require are_merge_and_needs(lanes, cursor, size, merged, needs), needs.size > 0
  require 0 <= size - needs[0].amount <= merged.size,
    is_released(lanes, cursor, merged[..size - needs[0].amount], page)
  claim is_outcome_of(lanes, cursor, size, :partial(page, needs))

  certain_page_is_right(lanes, cursor, size, merged[..size - needs[0].amount], page)
  prove every sources: List<List<Entry<K, T>>> {
    every batches: List<Batch<K, T>> {
      if are_lanes_of(lanes, sources, cursor, batches, size) {
        holds_nothing_back(sources, cursor, batches, :partial(page, needs))
          and are_right_needs(sources, cursor, batches, size, needs)
          and asks_soonest_first(sources, cursor, batches, :partial(page, needs))
      }
    }
  } by {
    windows_are_sorted(lanes, sources, cursor.order)
    partial_page_has_all_that_is_certain(lanes, sources, cursor, batches, size, merged, needs, page)
    needs_are_right(lanes, sources, cursor, batches, size, merged, needs)
    needs_are_soonest_first(lanes, sources, cursor, batches, size, merged, needs)
  }
}

proof fn full_page_is_right<K: Ordered + Owned + Copy, T: Owned>(
  lanes: [Lane<K, T>],
  cursor: Cursor<K>,
  size: PageSize,
  merged: [Place],
  page: Page<K, T>,
) {
  require are_merge_and_needs(lanes, cursor, size, merged, []),
    is_released(lanes, cursor, merged, page)
  require any at, lane in lanes { lane.has_more() or shown_count(page.cursor, at) < lane.end() }
  claim is_outcome_of(lanes, cursor, size, :full(page))

  certain_page_is_right(lanes, cursor, size, merged, page)
  prove every at, lane in lanes {
    if are_sorted(lanes, cursor.order) and shown_count(page.cursor, at) < lane.end() {
      merged.size == size
    }
  } by {
    prove is_on_hand(lanes, Place { source: at, offset: lane.end() - 1 })
  }
}

// The page takes the cursor past all of every lane, and `last` is that page with nothing
// remembered.
spec fn is_last_page<K: Owned, T: Owned>(
  lanes: [Lane<K, T>],
  page: Page<K, T>,
  last: Page<K, T>,
) -> Bool {
  identical(last.items, page.items)
    and has_same_positions(last.cursor, page.cursor)
    and (every mark in last.cursor.marks { mark.next is :unknown })
    and every at, lane in lanes {
      not lane.has_more() and shown_count(page.cursor, at) == lane.end()
    }
}

proof fn last_page_is_right<K: Ordered + Owned + Copy, T: Owned>(
  lanes: [Lane<K, T>],
  cursor: Cursor<K>,
  size: PageSize,
  merged: [Place],
  page: Page<K, T>,
  last: Page<K, T>,
) {
  require are_merge_and_needs(lanes, cursor, size, merged, []),
    is_released(lanes, cursor, merged, page)
  require is_last_page(lanes, page, last)
  claim is_outcome_of(lanes, cursor, size, :last(last))

  certain_page_is_right(lanes, cursor, size, merged, page)
  prove every sources: List<List<Entry<K, T>>> {
    if starts_at(lanes, cursor) and are_windows(lanes, sources, cursor.order) {
      follows(sources, cursor, last) and is_at_end(sources, last.cursor)
    }
  }

  prove every sources: List<List<Entry<K, T>>> {
    every batches: List<Batch<K, T>> {
      if are_lanes_of(lanes, sources, cursor, batches, size) { is_known_end(cursor, batches, last) }
    }
  }

  prove every batches: List<Batch<K, T>> {
    if are_gathered(lanes, cursor, batches, size) {
      passes_just(cursor, batches, last, merged) and is_known_end(cursor, batches, last)
    }
  }
}
