// How far a page has to get with what's on hand, in terms that share no logic with the package's
// code. None of this is compiled.

part of mergepage

// How many of a source's items have been shown or fetched, given that its batches have no gap.
spec fn known_count<K: Owned, T: Owned>(mark: Mark<K>, batches: [Batch<K, T>]) -> Int {
  claim result >= count_behind(mark.position)
  claim every batch in batches {
    if batch.source == mark.source { end_offset(batch) <= result }
  }

  claim result == count_behind(mark.position)
    or any batch in batches { batch.source == mark.source and end_offset(batch) == result }

  last = batches.last() else return count_behind(mark.position)
  earlier = known_count(mark, batches[..batches.size - 1])
  if last.source == mark.source { max(earlier, end_offset(last)) } else { earlier }
}

// The batch that reaches furthest says whether there's more. On a tie it's the one that starts
// later, and then the one that's later in the list.
spec fn has_last_word<K: Owned, T: Owned>(mark: Mark<K>, batches: [Batch<K, T>], at: Int) -> Bool {
  batch = batches.get(at) else return false
  batch.source == mark.source
    and end_offset(batch) == known_count(mark, batches)
    and every i, other in batches {
      if other.source == mark.source and end_offset(other) == end_offset(batch) {
        first_offset(other) < first_offset(batch)
          or (first_offset(other) == first_offset(batch) and i <= at)
      }
    }
}

spec fn has_ended<K: Owned, T: Owned>(mark: Mark<K>, batches: [Batch<K, T>]) -> Bool {
  any at, batch in batches { has_last_word(mark, batches, at) and not batch.has_more }
}

// The item has been fetched, and not yet shown.
spec fn is_waiting<K: Owned, T: Owned>(
  cursor: Cursor<K>,
  batches: [Batch<K, T>],
  place: Place,
) -> Bool {
  mark = cursor.marks.get(place.source) else return false
  count_behind(mark.position) <= place.offset < known_count(mark, batches)
}

// The item is waiting, and comes no later than the last known item of a source. So it precedes all
// of that source's unfetched items. Any other could be overtaken by one with that last key.
spec fn is_ahead_of<K: Ordered + Owned, T: Owned>(
  sources: [List<Entry<K, T>>],
  cursor: Cursor<K>,
  batches: [Batch<K, T>],
  place: Place,
  source: Size,
) -> Bool {
  mark = cursor.marks.get(source) else return false
  known = known_count(mark, batches)
  is_waiting(cursor, batches, place)
    and known > 0
    and not precedes(sources, cursor.order, Place { source, offset: known - 1 }, place)
}

spec fn is_certain<K: Ordered + Owned, T: Owned>(
  sources: [List<Entry<K, T>>],
  cursor: Cursor<K>,
  batches: [Batch<K, T>],
  place: Place,
) -> Bool {
  is_waiting(cursor, batches, place) and every source, mark in cursor.marks {
    has_ended(mark, batches) or is_ahead_of(sources, cursor, batches, place, source)
  }
}

// Every source has said that it has ended, and the page takes the cursor past all that's known.
spec fn is_known_end<K: Owned, T: Owned>(
  cursor: Cursor<K>,
  batches: [Batch<K, T>],
  page: Page<K, T>,
) -> Bool {
  every source, mark in cursor.marks {
    has_ended(mark, batches) and shown_count(page.cursor, source) == known_count(mark, batches)
  }
}

// A page with room to spare has everything that's certain, and the end is reported once it's known.
spec fn holds_nothing_back<K: Ordered + Owned, T: Owned>(
  sources: [List<Entry<K, T>>],
  cursor: Cursor<K>,
  batches: [Batch<K, T>],
  outcome: Outcome<K, T>,
) -> Bool {
  match outcome {
    :full(page) => not is_known_end(cursor, batches, page)
    :last(page) => is_known_end(cursor, batches, page)
    :partial(page, _) => not is_known_end(cursor, batches, page) and every place: Place {
      if is_certain(sources, cursor, batches, place) {
        place.offset < shown_count(page.cursor, place.source)
      }
    }
  }
}
