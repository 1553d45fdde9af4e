// Lemmas on adding a round of answers to the batches on hand, and on dropping one of them.

part of mergepage

// A list has room for some of its places, and for a run of others that lie after those.
proof fn has_room_for(places: [Place], some_places: [Place], source: Size, from: Size, to: Size) {
  require from <= to, some_places.all_distinct(place => place)
  require every place in some_places {
    places.has(place) and (place.source != source or place.offset < from)
  }

  require every offset in from..to { places.has(Place { source, offset }) }
  decreases to - from
  claim some_places.size + to - from <= places.size

  if from == to {
    pigeonhole(some_places, place => place, places)
  } else {
    has_room_for(places, some_places + [Place { source, offset: from }], source, from + 1, to)
  }
}

// The items that were ahead of a source still are, and so is each new item of its own.
proof fn ahead_grows<K: Ordered + Owned, T: Owned>(
  sources: [List<Entry<K, T>>],
  cursor: Cursor<K>,
  batches: [Batch<K, T>],
  all: [Batch<K, T>],
  source: Size,
  before: [Place],
  after: [Place],
) {
  require describes(cursor, all, sources), source < cursor.marks.size
  require every mark in cursor.marks { known_count(mark, batches) <= known_count(mark, all) }
  require is_in_merged_order(sources, cursor.order, before)
  require every place in before { is_ahead_of(sources, cursor, batches, place, source) }
  require are_just_those_ahead(sources, cursor, all, source, after)

  spec from = known_count(cursor.marks[source], batches)
  spec to = known_count(cursor.marks[source], all)
  claim before.size + to - from <= after.size

  has_room_for(after, before, source, from, to)
}

proof fn no_need_is_left<K: Ordered + Owned, T: Owned>(
  sources: [List<Entry<K, T>>],
  cursor: Cursor<K>,
  batches: [Batch<K, T>],
  size: PageSize,
  needs: [Need<K>],
  answers: [Batch<K, T>],
  all: [Batch<K, T>],
  source: Size,
  later: Need<K>,
) {
  require identical(all, batches + answers),
    describes(cursor, all, sources),
    source < cursor.marks.size
  require are_right_needs(sources, cursor, batches, size, needs),
    are_full_answers(sources, cursor, needs, answers)
  claim not is_right_need(sources, cursor, all, size, source, later)

  spec mark = cursor.marks[source]
  spec added = known_count(mark, all) - known_count(mark, batches)
  prove every each in cursor.marks { known_count(each, batches) <= known_count(each, all) }
  prove every before: List<Place> {
    every after: List<Place> {
      if is_in_merged_order(sources, cursor.order, before)
          and (every place in before { is_ahead_of(sources, cursor, batches, place, source) })
          and are_just_those_ahead(sources, cursor, all, source, after) {
        before.size + added <= after.size
      }
    }
  } by {
    ahead_grows(sources, cursor, batches, all, source, before, after)
  }

  prove if has_ended(mark, batches) { has_ended(mark, all) }

  prove every need in needs {
    every at, answer in answers {
      if is_right_need(sources, cursor, batches, size, source, need)
          and is_answer(sources, cursor, need, answer) {
        added >= answer.entries.size and (answer.has_more or has_ended(mark, all))
      }
    }
  } by {
    prove if not answer.has_more { has_last_word(mark, all, batches.size + at) }
  }
}

proof fn passed_batch_says_nothing<K: Owned, T: Owned>(
  mark: Mark<K>,
  batches: [Batch<K, T>],
  dropped: Size,
  kept: [Batch<K, T>],
) {
  require dropped < batches.size
  require batches[dropped].source != mark.source or ends_behind(mark, batches[dropped])
  require identical(kept, batches.without(dropped))
  claim known_count(mark, kept) == known_count(mark, batches)
  claim has_ended(mark, kept) == has_ended(mark, batches)
  claim if has_gap(mark, kept) { has_gap(mark, batches) }

  prove every at, batch in kept {
    identical(batch, batches[if at < dropped { at } else { at + 1 }])
  }

  prove every at in 0..kept.size {
    has_last_word(mark, kept, at)
      == has_last_word(mark, batches, if at < dropped { at } else { at + 1 })
  }
}

proof fn lanes_are_the_same<K: Ordered + Owned, T: Owned>(
  sources: [List<Entry<K, T>>],
  cursor: Cursor<K>,
  size: PageSize,
  batches: [Batch<K, T>],
  kept: [Batch<K, T>],
  a: [Lane<K, T>],
  b: [Lane<K, T>],
) {
  require describes(cursor, batches, sources), describes(cursor, kept, sources)
  require a.size == cursor.marks.size, are_gathered(a, cursor, batches, size)
  require b.size == cursor.marks.size, are_gathered(b, cursor, kept, size)
  require every mark in cursor.marks {
    known_count(mark, kept) == known_count(mark, batches)
      and has_ended(mark, kept) == has_ended(mark, batches)
  }

  claim identical(a, b)
}

spec fn is_made_from<K: Ordered + Owned + Copy, T: Owned + Copy>(
  cursor: Cursor<K>,
  lanes: [Lane<K, T>],
  size: PageSize,
  outcome: Outcome<K, T>,
) -> Bool {
  lanes.size == cursor.marks.size
    and cursor.page_from(lanes, size) returns _
    and identical(cursor.page_from(lanes, size), outcome)
}
