// What a feed that remembers promises: what its cursor remembers, the order of its needs, and that
// forgetting is safe.

part of mergepage

spec fn has_key<K: Owned, T: Owned>(
  batches: [Batch<K, T>],
  source: Str,
  offset: Int,
  key: K,
) -> Bool {
  any batch in batches {
    batch.source == source
      and first_offset(batch) <= offset < end_offset(batch)
      and identical(batch.entries[offset - first_offset(batch)].key, key)
  }
}

// The key is that of the item that was fetched at this offset, or else the remembered one.
spec fn is_known_key<K: Owned, T: Owned>(
  mark: Mark<K>,
  batches: [Batch<K, T>],
  offset: Int,
  key: K,
) -> Bool {
  has_key(batches, mark.source, offset, key)
    or (has_standing_key(mark, batches)
      and offset == count_behind(mark.position)
      and mark.next is :key(remembered)
      and identical(remembered, key))
}

// `next` is what's known to follow the first `shown` items of the mark's source.
spec fn is_known_next<K: Owned, T: Owned>(
  mark: Mark<K>,
  batches: [Batch<K, T>],
  shown: Int,
  next: Next<K>,
) -> Bool {
  match next {
    :key(key) => is_known_key(mark, batches, shown, key)
    :end => shown == known_count(mark, batches) and has_ended(mark, batches)
    :unknown => shown == known_count(mark, batches)
      and not has_ended(mark, batches)
      and not has_standing_key(mark, batches)
  }
}

spec fn remembers_what_is_known<K: Owned, T: Owned>(
  cursor: Cursor<K>,
  batches: [Batch<K, T>],
  outcome: Outcome<K, T>,
) -> Bool {
  match outcome {
    :full(page) | :partial(page, _) => not cursor.remembers or every at, mark in cursor.marks {
      page.cursor.marks.get(at) is some(later)
        and is_known_next(mark, batches, count_behind(later.position), later.next)
    }
    :last(page) => every mark in page.cursor.marks { mark.next is :unknown }
  }
}

// Source a's last known item precedes source b's. Sources with none come first, as they're listed.
spec fn could_go_on_sooner<K: Ordered + Owned, T: Owned>(
  sources: [List<Entry<K, T>>],
  cursor: Cursor<K>,
  batches: [Batch<K, T>],
  a: Size,
  b: Size,
) -> Bool {
  if a >= cursor.marks.size or b >= cursor.marks.size { return false }
  a_offset = last_known_offset(cursor.marks[a], batches)
  b_offset = last_known_offset(cursor.marks[b], batches)
  if a_offset < 0 { return b_offset >= 0 or a < b }
  a_offset <= 1 << 56
    and 0 <= b_offset <= 1 << 56
    and precedes(
      sources,
      cursor.order,
      Place { source: a, offset: a_offset },
      Place { source: b, offset: b_offset },
    )
}

spec fn are_soonest_first<K: Ordered + Owned, T: Owned>(
  sources: [List<Entry<K, T>>],
  cursor: Cursor<K>,
  batches: [Batch<K, T>],
  needs: [Need<K>],
) -> Bool {
  every j in 0..needs.size {
    every i in 0..j {
      every a, a_mark in cursor.marks {
        every b, b_mark in cursor.marks {
          if a_mark.source == needs[i].source and b_mark.source == needs[j].source {
            could_go_on_sooner(sources, cursor, batches, a, b)
          }
        }
      }
    }
  }
}

spec fn asks_soonest_first<K: Ordered + Owned, T: Owned>(
  sources: [List<Entry<K, T>>],
  cursor: Cursor<K>,
  batches: [Batch<K, T>],
  outcome: Outcome<K, T>,
) -> Bool {
  :partial(_, needs) = outcome else return true
  not cursor.remembers or are_soonest_first(sources, cursor, batches, needs)
}

// The item is the first in the full merge that the cursor hasn't passed.
spec fn comes_next<K: Ordered + Owned, T: Owned>(
  sources: [List<Entry<K, T>>],
  cursor: Cursor<K>,
  place: Place,
) -> Bool {
  exists_in(sources, place)
    and place.offset == shown_count(cursor, place.source)
    and every other: Place {
      if exists_in(sources, other) and other.offset >= shown_count(cursor, other.source) {
        other == place or precedes(sources, cursor.order, place, other)
      }
    }
}

// So a caller who answers only first needs never fetches such a source in vain.
pub proof fn a_remembered_first_need_comes_next<K: Ordered + Owned + Copy, T: Owned + Copy>(
  sources: [List<Entry<K, T>>],
  cursor: Cursor<K>,
  batches: [Batch<K, T>],
  size: PageSize,
  page: Page<K, T>,
  needs: [Need<K>],
  source: Size,
) {
  require describes(cursor, batches, sources)
  require cursor.next_page(batches, size) returns :partial(shown, asked)
    and identical(shown, page)
    and identical(asked, needs)
  require source < cursor.marks.size, needs.first()?.source == cursor.marks[source].source
  require has_standing_key(cursor.marks[source], batches)
  claim comes_next(sources, page.cursor, Place {
    source,
    offset: count_behind(cursor.marks[source].position),
  })

  first_need_is_next(sources, cursor, batches, size, source, page, needs)
}

// Forgetting is safe at any time.
pub proof fn forgetting_stays_in_step<K: Ordered + Owned + Copy, T: Owned>(
  sources: [List<Entry<K, T>>],
  cursor: Cursor<K>,
  batches: [Batch<K, T>],
  source: Str,
) {
  require are_in_step(sources, cursor, batches)
  claim if cursor.forget(source) returns later { are_in_step(sources, later, batches) }
  claim if cursor.forget_all() returns later { are_in_step(sources, later, batches) }
}
