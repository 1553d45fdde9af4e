// What holds from one call to the next, for a caller who tells the truth: it's never refused, one
// round of answers completes a page, a passed batch can be dropped, and a poll finds added items.

part of mergepage

// All that the claims on `next_page` suppose, and all that it takes for the batches to be accepted.
spec fn are_in_step<K: Ordered + Owned, T: Owned>(
  sources: [List<Entry<K, T>>],
  cursor: Cursor<K>,
  batches: [Batch<K, T>],
) -> Bool {
  describes(cursor, batches, sources)
    and belong_to(cursor, batches)
    and every at, mark in cursor.marks {
      not has_gap(mark, batches) and every batch in batches {
        if batch.source == mark.source { is_position_in(batch.after, sources[at]) }
      }
    }
}

pub proof fn a_feed_starts_in_step<K: Ordered + Owned, T: Owned>(
  sources: [List<Entry<K, T>>],
  names: [Str],
  order: Order,
) {
  require names.size == sources.size, every items in sources { is_sorted_in(order, items) }
  claim if Cursor<K>.start(names, order) returns cursor { are_in_step(sources, cursor, []) }
}

pub proof fn truthful_batches_are_accepted<K: Ordered + Owned + Copy, T: Owned + Copy>(
  sources: [List<Entry<K, T>>],
  cursor: Cursor<K>,
  batches: [Batch<K, T>],
  size: PageSize,
) {
  require are_in_step(sources, cursor, batches)
  claim cursor.next_page(batches, size) succeeds
}

spec fn is_at_or_past<K: Owned>(later: Cursor<K>, cursor: Cursor<K>) -> Bool {
  later.marks.size == cursor.marks.size and every at, mark in cursor.marks {
    later.marks[at].source == mark.source and shown_count(later, at) >= shown_count(cursor, at)
  }
}

// The caller may go on from any page, full or not, with the same batches.
pub proof fn a_page_stays_in_step<K: Ordered + Owned + Copy, T: Owned + Copy>(
  sources: [List<Entry<K, T>>],
  cursor: Cursor<K>,
  batches: [Batch<K, T>],
  page: Page<K, T>,
) {
  require are_in_step(sources, cursor, batches), follows(sources, cursor, page)
  claim are_in_step(sources, page.cursor, batches), is_at_or_past(page.cursor, cursor)
}

// The batch holds any number of the items that truly follow the need's position.
spec fn is_answer<K: Owned, T: Owned>(
  sources: [List<Entry<K, T>>],
  cursor: Cursor<K>,
  need: Need<K>,
  batch: Batch<K, T>,
) -> Bool {
  batch.source == need.source
    and batch.order == need.order
    and identical(batch.after, need.after)
    and sources.size == cursor.marks.size
    and every at, mark in cursor.marks {
      if mark.source == need.source { was_fetched_from(batch, sources[at]) }
    }
}

pub proof fn a_truthful_answer_is_accepted<K: Ordered + Owned + Copy, T: Owned + Copy>(
  sources: [List<Entry<K, T>>],
  cursor: Cursor<K>,
  batches: [Batch<K, T>],
  size: PageSize,
  source: Size,
  need: Need<K>,
  entries: List<Entry<K, T>>,
  has_more: Bool,
) {
  require are_in_step(sources, cursor, batches),
    is_right_need(sources, cursor, batches, size, source, need)
  require have_distinct_ids(sources[source])
  require need.offset() + entries.size <= sources[source].size
  require identical(entries, sources[source][need.offset()..need.offset() + entries.size])
  require has_more or need.offset() + entries.size == sources[source].size
  claim need.answer(entries, has_more) succeeds
  claim if need.answer(entries, has_more) returns batch {
    is_answer(sources, cursor, need, batch)
      and identical(batch.entries, entries)
      and batch.has_more == has_more
  }
}

// The caller may answer any of the needs, with more or fewer items than they ask for.
pub proof fn answers_stay_in_step<K: Ordered + Owned + Copy, T: Owned + Copy>(
  sources: [List<Entry<K, T>>],
  cursor: Cursor<K>,
  batches: [Batch<K, T>],
  size: PageSize,
  needs: [Need<K>],
  answers: [Batch<K, T>],
) {
  require are_in_step(sources, cursor, batches),
    are_right_needs(sources, cursor, batches, size, needs)
  require every answer in answers {
    any need in needs { is_answer(sources, cursor, need, answer) }
  }

  claim are_in_step(sources, cursor, batches + answers)
}

// Each need has one answer, which has all that it asked for or else ends the source.
spec fn are_full_answers<K: Owned, T: Owned>(
  sources: [List<Entry<K, T>>],
  cursor: Cursor<K>,
  needs: [Need<K>],
  answers: [Batch<K, T>],
) -> Bool {
  answers.all_distinct(answer => answer.source)
    and (every answer in answers {
      any need in needs { is_answer(sources, cursor, need, answer) }
    })
    and every need in needs {
      any answer in answers {
        is_answer(sources, cursor, need, answer)
          and (answer.entries.size >= need.amount or not answer.has_more)
      }
    }
}

pub proof fn one_round_completes_the_page<K: Ordered + Owned + Copy, T: Owned + Copy>(
  sources: [List<Entry<K, T>>],
  cursor: Cursor<K>,
  batches: [Batch<K, T>],
  size: PageSize,
  needs: [Need<K>],
  answers: [Batch<K, T>],
  all: [Batch<K, T>],
) {
  require are_in_step(sources, cursor, batches)
  require cursor.next_page(batches, size) returns :partial(_, asked) and identical(asked, needs)
  require are_full_answers(sources, cursor, needs, answers), identical(all, batches + answers)
  claim cursor.next_page(all, size) returns :full(_) | :last(_)

  answers_stay_in_step(sources, cursor, batches, size, needs, answers)
  truthful_batches_are_accepted(sources, cursor, all, size)
  prove every source in 0..cursor.marks.size {
    every need: Need<K> { not is_right_need(sources, cursor, all, size, source, need) }
  } by {
    no_need_is_left(sources, cursor, batches, size, needs, answers, all, source, need)
  }
}

// Neither the items, the cursor nor the needs change, from this cursor or any that comes after it.
pub proof fn a_passed_batch_can_be_dropped<K: Ordered + Owned + Copy, T: Owned + Copy>(
  sources: [List<Entry<K, T>>],
  cursor: Cursor<K>,
  later: Cursor<K>,
  batches: [Batch<K, T>],
  size: PageSize,
  dropped: Size,
  kept: [Batch<K, T>],
) {
  require is_at_or_past(later, cursor), are_in_step(sources, later, batches)
  require dropped < batches.size, cursor.has_passed(batches[dropped])
  require identical(kept, batches.without(dropped))
  claim are_in_step(sources, later, kept)

  // Batches that are in step are accepted, so this leaves out only a call that runs out of memory.
  claim if later.next_page(batches, size) returns before
      and later.next_page(kept, size) returns after {
    identical(before, after)
  }

  prove every mark in later.marks {
    known_count(mark, kept) == known_count(mark, batches)
      and has_ended(mark, kept) == has_ended(mark, batches)
      and not has_gap(mark, kept)
  } by {
    passed_batch_says_nothing(mark, batches, dropped, kept)
  }

  prove every a: List<Lane<K, T>> {
    every b: List<Lane<K, T>> {
      if a.size == later.marks.size
          and are_gathered(a, later, batches, size)
          and b.size == later.marks.size
          and are_gathered(b, later, kept, size) {
        identical(a, b)
      }
    }
  } by {
    lanes_are_the_same(sources, later, size, batches, kept, a, b)
  }
}

// The sources have gained any number of items at their ends. A cursor that remembers nothing, such
// as a last page's, still tells the truth about them once every batch is dropped. So the other laws
// hold for a poll, and it ends only when the added items have been shown.
pub proof fn a_poll_starts_in_step<K: Ordered + Owned, T: Owned>(
  sources: [List<Entry<K, T>>],
  cursor: Cursor<K>,
  batches: [Batch<K, T>],
  grown: [List<Entry<K, T>>],
) {
  require are_in_step(sources, cursor, batches),
    every mark in cursor.marks { mark.next is :unknown }
  require grown.size == sources.size and every at, items in grown {
    is_sorted_in(cursor.order, items)
      and identical(items.first_items(sources[at].size), sources[at])
  }

  claim are_in_step(grown, cursor, [])
}
