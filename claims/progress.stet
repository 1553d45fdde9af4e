// How far a page has to get with what's on hand: nothing certain is held back, the end is reported
// once it's known, and the needs ask for just enough.

part of mergepage

// How many of a source's items have been shown or fetched, given that its batches have no gap.
spec fn known_count<K: Owned, T: Owned>(mark: Mark<K>, batches: [Batch<K, T>]) -> Int {
  claim result >= count_behind(mark.position)
  claim every batch in batches {
    if batch.source == mark.source { end_offset(batch) <= result }
  }

  claim result == count_behind(mark.position)
    or any batch in batches { batch.source == mark.source and end_offset(batch) == result }

  last = batches.last() else return count_behind(mark.position)
  earlier = known_count(mark, batches[..batches.size - 1])
  if last.source == mark.source { max(earlier, end_offset(last)) } else { earlier }
}

// The batch that reaches furthest says whether there's more. On a tie it's the one that starts
// later, and then the one that's later in the list.
spec fn has_last_word<K: Owned, T: Owned>(mark: Mark<K>, batches: [Batch<K, T>], at: Int) -> Bool {
  batch = batches.get(at) else return false
  batch.source == mark.source
    and end_offset(batch) == known_count(mark, batches)
    and every i, other in batches {
      if other.source == mark.source and end_offset(other) == end_offset(batch) {
        first_offset(other) < first_offset(batch)
          or (first_offset(other) == first_offset(batch) and i <= at)
      }
    }
}

spec fn is_reached<K: Owned, T: Owned>(mark: Mark<K>, batches: [Batch<K, T>]) -> Bool {
  any batch in batches { batch.source == mark.source and not ends_behind(mark, batch) }
}

// A remembered end counts until a batch reaches the source's position.
spec fn has_ended<K: Owned, T: Owned>(mark: Mark<K>, batches: [Batch<K, T>]) -> Bool {
  (any at, batch in batches { has_last_word(mark, batches, at) and not batch.has_more })
    or (mark.next is :end and not is_reached(mark, batches))
}

// A remembered key stands until a batch holds an item past the position, or ends the source.
spec fn has_standing_key<K: Owned, T: Owned>(mark: Mark<K>, batches: [Batch<K, T>]) -> Bool {
  mark.next is :key(_)
    and known_count(mark, batches) == count_behind(mark.position)
    and not has_ended(mark, batches)
}

// The offset of a source's last item whose key is known, or -1 if there's none.
spec fn last_known_offset<K: Owned, T: Owned>(mark: Mark<K>, batches: [Batch<K, T>]) -> Int {
  known = known_count(mark, batches)
  if has_standing_key(mark, batches) { known } else { known - 1 }
}

// The item has been fetched, and not yet shown.
spec fn is_waiting<K: Owned, T: Owned>(
  cursor: Cursor<K>,
  batches: [Batch<K, T>],
  place: Place,
) -> Bool {
  mark = cursor.marks.get(place.source) else return false
  count_behind(mark.position) <= place.offset < known_count(mark, batches)
}

// The item is waiting, and comes no later than the last known item of a source, which may be a
// remembered one. So it precedes all of that source's unfetched items. Any other could be overtaken
// by one with that last key.
spec fn is_ahead_of<K: Ordered + Owned, T: Owned>(
  sources: [List<Entry<K, T>>],
  cursor: Cursor<K>,
  batches: [Batch<K, T>],
  place: Place,
  source: Size,
) -> Bool {
  mark = cursor.marks.get(source) else return false
  offset = last_known_offset(mark, batches)
  is_waiting(cursor, batches, place)
    and 0 <= offset <= 1 << 56
    and not precedes(sources, cursor.order, Place { source, offset }, place)
}

spec fn is_certain<K: Ordered + Owned, T: Owned>(
  sources: [List<Entry<K, T>>],
  cursor: Cursor<K>,
  batches: [Batch<K, T>],
  place: Place,
) -> Bool {
  is_waiting(cursor, batches, place) and every source, mark in cursor.marks {
    has_ended(mark, batches) or is_ahead_of(sources, cursor, batches, place, source)
  }
}

// Every source has said that it has ended, and the page takes the cursor past all that's known.
spec fn is_known_end<K: Owned, T: Owned>(
  cursor: Cursor<K>,
  batches: [Batch<K, T>],
  page: Page<K, T>,
) -> Bool {
  every source, mark in cursor.marks {
    has_ended(mark, batches) and shown_count(page.cursor, source) == known_count(mark, batches)
  }
}

// A page with room to spare has everything that's certain, and the end is reported once it's known.
spec fn holds_nothing_back<K: Ordered + Owned, T: Owned>(
  sources: [List<Entry<K, T>>],
  cursor: Cursor<K>,
  batches: [Batch<K, T>],
  outcome: Outcome<K, T>,
) -> Bool {
  match outcome {
    :full(page) => not is_known_end(cursor, batches, page)
    :last(page) => is_known_end(cursor, batches, page)
    :partial(page, _) => not is_known_end(cursor, batches, page) and every place: Place {
      if is_certain(sources, cursor, batches, place) {
        place.offset < shown_count(page.cursor, place.source)
      }
    }
  }
}

spec fn are_just_those_ahead<K: Ordered + Owned, T: Owned>(
  sources: [List<Entry<K, T>>],
  cursor: Cursor<K>,
  batches: [Batch<K, T>],
  source: Size,
  places: [Place],
) -> Bool {
  is_in_merged_order(sources, cursor.order, places) and every place: Place {
    places.has(place) == is_ahead_of(sources, cursor, batches, place, source)
  }
}

// The need names the last shown or fetched item of a source that may have more. It asks for the
// room that's left by the items ahead of that source, which is what the source's unfetched items
// could fill.
spec fn is_right_need<K: Ordered + Owned, T: Owned>(
  sources: [List<Entry<K, T>>],
  cursor: Cursor<K>,
  batches: [Batch<K, T>],
  size: Int,
  source: Size,
  need: Need<K>,
) -> Bool {
  mark = cursor.marks.get(source) else return false
  source < sources.size
    and need.source == mark.source
    and need.order == cursor.order
    and not has_ended(mark, batches)
    and count_behind(need.after) == known_count(mark, batches)
    and is_position_in(need.after, sources[source])
    and any places: List<Place> {
      are_just_those_ahead(sources, cursor, batches, source, places)
        and need.amount == size - places.size
    }
}

// A whole page of items is ahead of the source.
spec fn is_crowded_out<K: Ordered + Owned, T: Owned>(
  sources: [List<Entry<K, T>>],
  cursor: Cursor<K>,
  batches: [Batch<K, T>],
  size: Int,
  source: Size,
) -> Bool {
  any places: List<Place> {
    places.size == size
      and is_in_merged_order(sources, cursor.order, places)
      and every place in places { is_ahead_of(sources, cursor, batches, place, source) }
  }
}

// There's one need for each source that could still add to the page, and the largest comes first.
spec fn are_right_needs<K: Ordered + Owned, T: Owned>(
  sources: [List<Entry<K, T>>],
  cursor: Cursor<K>,
  batches: [Batch<K, T>],
  size: Int,
  needs: [Need<K>],
) -> Bool {
  (every need in needs {
    any source in 0..cursor.marks.size {
      is_right_need(sources, cursor, batches, size, source, need)
    }
  })
    and (every source, mark in cursor.marks {
      has_ended(mark, batches)
        or is_crowded_out(sources, cursor, batches, size, source)
        or any need in needs { is_right_need(sources, cursor, batches, size, source, need) }
    })
    and needs.all_distinct(need => need.source)
    and every j in 0..needs.size {
      every i in 0..j { needs[i].amount >= needs[j].amount }
    }
}

// The first need is the one that holds the page up, since it asks for all of the page's room.
spec fn asks_for_just_enough<K: Ordered + Owned, T: Owned>(
  sources: [List<Entry<K, T>>],
  cursor: Cursor<K>,
  batches: [Batch<K, T>],
  size: Int,
  outcome: Outcome<K, T>,
) -> Bool {
  :partial(page, needs) = outcome else return true
  are_right_needs(sources, cursor, batches, size, needs)
    and needs.size > 0
    and page.items.size + needs[0].amount == size
}
