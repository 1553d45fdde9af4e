// What holds from one call to the next, for a caller who tells the truth. None of this is compiled.

part of mergepage

// All that the claims on `next_page` suppose, and all that it takes for the batches to be accepted.
spec fn are_in_step<K: Ordered + Owned, T: Owned>(
  sources: [List<Entry<K, T>>],
  cursor: Cursor<K>,
  batches: [Batch<K, T>],
) -> Bool {
  describes(cursor, batches, sources)
    and belong_to(cursor, batches)
    and every at, mark in cursor.marks {
      not has_gap(mark, batches) and every batch in batches {
        if batch.source == mark.source { is_position_in(batch.after, sources[at]) }
      }
    }
}

pub proof fn a_feed_starts_in_step<K: Ordered + Owned, T: Owned>(
  sources: [List<Entry<K, T>>],
  names: [Str],
  order: Order,
) {
  require names.size == sources.size, every items in sources { is_sorted_in(order, items) }
  claim if Cursor<K>.start(names, order) returns cursor { are_in_step(sources, cursor, []) }
}

pub proof fn truthful_batches_are_accepted<K: Ordered + Owned + Copy, T: Owned + Copy>(
  sources: [List<Entry<K, T>>],
  cursor: Cursor<K>,
  batches: [Batch<K, T>],
  size: PageSize,
) {
  require are_in_step(sources, cursor, batches)
  claim cursor.next_page(batches, size) succeeds
}

spec fn is_at_or_past<K: Owned>(later: Cursor<K>, cursor: Cursor<K>) -> Bool {
  later.marks.size == cursor.marks.size and every at, mark in cursor.marks {
    later.marks[at].source == mark.source and shown_count(later, at) >= shown_count(cursor, at)
  }
}

// The caller may go on from any page, full or not, with the same batches.
pub proof fn a_page_stays_in_step<K: Ordered + Owned + Copy, T: Owned + Copy>(
  sources: [List<Entry<K, T>>],
  cursor: Cursor<K>,
  batches: [Batch<K, T>],
  page: Page<K, T>,
) {
  require are_in_step(sources, cursor, batches), follows(sources, cursor, page)
  claim are_in_step(sources, page.cursor, batches), is_at_or_past(page.cursor, cursor)
}

// Entry asks this of a source's ids.
spec fn have_distinct_ids<K: Equal + Owned, T: Owned>(items: [Entry<K, T>]) -> Bool {
  every j in 0..items.size {
    every i in 0..j {
      items[i].key != items[j].key or items[i].id != items[j].id or items[i].id == ""
    }
  }
}

// The batch holds any number of the items that truly follow the need's position.
spec fn is_answer<K: Owned, T: Owned>(
  sources: [List<Entry<K, T>>],
  cursor: Cursor<K>,
  need: Need<K>,
  batch: Batch<K, T>,
) -> Bool {
  batch.source == need.source
    and batch.order == need.order
    and identical(batch.after, need.after)
    and sources.size == cursor.marks.size
    and every at, mark in cursor.marks {
      if mark.source == need.source { was_fetched_from(batch, sources[at]) }
    }
}

pub proof fn a_truthful_answer_is_accepted<K: Ordered + Owned + Copy, T: Owned + Copy>(
  sources: [List<Entry<K, T>>],
  cursor: Cursor<K>,
  batches: [Batch<K, T>],
  size: PageSize,
  source: Size,
  need: Need<K>,
  entries: List<Entry<K, T>>,
  has_more: Bool,
) {
  require are_in_step(sources, cursor, batches),
    is_right_need(sources, cursor, batches, size, source, need)
  require have_distinct_ids(sources[source])
  require need.offset() + entries.size <= sources[source].size
  require identical(entries, sources[source][need.offset()..need.offset() + entries.size])
  require has_more or need.offset() + entries.size == sources[source].size
  claim need.answer(entries, has_more) succeeds
  claim if need.answer(entries, has_more) returns batch {
    is_answer(sources, cursor, need, batch)
      and identical(batch.entries, entries)
      and batch.has_more == has_more
  }
}

// The entries are what a source that now holds `items` gives when it's asked for `limit` of them
// from an offset, which may be past its end.
spec fn is_fetch_at<K: Owned, T: Owned>(
  items: [Entry<K, T>],
  offset: Int,
  limit: Int,
  entries: [Entry<K, T>],
  has_more: Bool,
) -> Bool {
  offset >= 0
    and entries.size == max(min(limit, items.size - offset), 0)
    and (every i, entry in entries { identical(entry, items[offset + i]) })
    and (has_more or offset + entries.size >= items.size)
}

// This supposes nothing about what the source held before. If the answer is accepted, the item at
// the position is still at its offset, and the batch is just what now follows it. So the batch
// passes over no item, and goes back to none.
pub proof fn a_checked_answer_follows_its_position<K: Ordered + Owned + Copy, T: Owned + Copy>(
  items: [Entry<K, T>],
  need: Need<K>,
  limit: PageSize,
  entries: List<Entry<K, T>>,
  has_more: Bool,
) {
  require is_fetch_at(items, need.checked_offset(), limit, entries, has_more)
  claim if need.checked_answer(entries, has_more) returns batch {
    is_position_in(need.after, items)
      and identical(batch.after, need.after)
      and was_fetched_from(batch, items)
  }

  claim if is_position_in(need.after, items)
      and is_sorted_in(need.order, items)
      and have_distinct_ids(items) {
    need.checked_answer(entries, has_more) succeeds
  }
}

// The answer is one that the other laws take, and is a full one if `checked_amount` was asked for.
pub proof fn a_truthful_checked_answer_is_accepted<K: Ordered + Owned + Copy, T: Owned + Copy>(
  sources: [List<Entry<K, T>>],
  cursor: Cursor<K>,
  batches: [Batch<K, T>],
  size: PageSize,
  source: Size,
  need: Need<K>,
  limit: PageSize,
  entries: List<Entry<K, T>>,
  has_more: Bool,
) {
  require are_in_step(sources, cursor, batches),
    is_right_need(sources, cursor, batches, size, source, need)
  require have_distinct_ids(sources[source])
  require is_fetch_at(sources[source], need.checked_offset(), limit, entries, has_more)
  claim need.checked_answer(entries, has_more) succeeds
  claim if need.checked_answer(entries, has_more) returns batch {
    is_answer(sources, cursor, need, batch)
      and batch.has_more == has_more
      and if limit == need.checked_amount() {
        batch.entries.size == min(need.amount, sources[source].size - need.offset())
      }
  }

  a_checked_answer_follows_its_position(sources[source], need, limit, entries, has_more)
}

// The entries are what a source that now holds `items` gives when it's asked for `limit` of them
// from the key of the need's position on. `from` counts the items that precede that key.
spec fn is_fetch_since<K: Ordered + Owned, T: Owned>(
  items: [Entry<K, T>],
  need: Need<K>,
  from: Size,
  limit: Size,
  entries: [Entry<K, T>],
  has_more: Bool,
) -> Bool {
  from <= items.size
    and is_fetch_at(items, from, limit, entries, has_more)
    and every i, item in items {
      (i < from)
        == (need.after is some(position) and sorts_before(need.order, item.key, position.key))
    }
}

// The batch holds the items from `start` to the end of what was fetched, and ends its source only
// if they're the last.
spec fn holds_the_rest<K: Owned, T: Owned>(
  batch: Batch<K, T>,
  items: [Entry<K, T>],
  start: Int,
  end: Int,
) -> Bool {
  0 <= start <= start + batch.entries.size <= items.size
    and batch.entries.size == max(end - start, 0)
    and (batch.has_more or start + batch.entries.size == items.size)
    and every i, entry in batch.entries { identical(entry, items[start + i]) }
}

// No other item has both the key and the id of this one.
spec fn is_unmistakable<K: Equal + Owned, T: Owned>(items: [Entry<K, T>], at: Size) -> Bool {
  at < items.size and every i, item in items {
    i == at or item.key != items[at].key or item.id != items[at].id
  }
}

// Something was fetched, from `items[from]` on, but nothing past `items[own]`. If that item has no
// id, it takes a later key to show that the fetch got past it.
spec fn stops_short<K: Equal + Owned, T: Owned>(
  items: [Entry<K, T>],
  own: Int,
  from: Size,
  entries: [Entry<K, T>],
) -> Bool {
  0 <= own < items.size
    and entries.size > 0
    and (from + entries.size <= own + 1
      or (items[own].id == "" and every entry in entries { entry.key == items[own].key }))
}

// This supposes only that the position's item is still in the source, as `items[own]`. However many
// items share its key, an accepted answer goes back to none that precedes it, and passes over none
// that follows it.
pub proof fn an_inclusive_answer_follows_its_item<K: Ordered + Owned + Copy, T: Owned + Copy>(
  items: [Entry<K, T>],
  need: Need<K>,
  own: Size,
  from: Size,
  limit: Size,
  entries: List<Entry<K, T>>,
  has_more: Bool,
) {
  require is_sorted_in(need.order, items), have_distinct_ids(items)
  require is_fetch_since(items, need, from, limit, entries, has_more)
  require own < items.size
  require need.after is some(position)
    and items[own].key == position.key
    and items[own].id == position.id
  claim if need.inclusive_answer(entries, has_more) returns batch {
    holds_the_rest(batch, items, own + 1, from + entries.size)
  }

  claim if is_unmistakable(items, own)
      and need.offset() + entries.size - (own + 1 - from) <= 1 << 56 {
    if has_more and stops_short(items, own, from, entries) {
      need.inclusive_answer(entries, has_more) fails NoProgress(_)
    } else {
      need.inclusive_answer(entries, has_more) succeeds
    }
  }
}

// If the position's item has gone, nothing says which of the items with its key were shown. So an
// answer that holds one of them is refused.
pub proof fn an_inclusive_answer_never_guesses<K: Ordered + Owned + Copy, T: Owned + Copy>(
  items: [Entry<K, T>],
  need: Need<K>,
  position: Position<K>,
  from: Size,
  limit: Size,
  entries: List<Entry<K, T>>,
  has_more: Bool,
) {
  require is_sorted_in(need.order, items), identical(need.after, some(position))
  require is_fetch_since(items, need, from, limit, entries, has_more)
  require every item in items { item.key != position.key or item.id != position.id }
  claim if need.inclusive_answer(entries, has_more) returns batch {
    if any item in items { item.key == position.key } {
      batch.has_more and batch.entries.is_empty() and entries.is_empty()
    } else {
      holds_the_rest(batch, items, from, from + entries.size)
    }
  }

  claim if (every item in items { item.key != position.key })
      and need.offset() + entries.size <= 1 << 56 {
    need.inclusive_answer(entries, has_more) succeeds
  }
}

// The answer is one that the other laws take.
pub proof fn a_truthful_inclusive_answer_is_accepted<K: Ordered + Owned + Copy, T: Owned + Copy>(
  sources: [List<Entry<K, T>>],
  cursor: Cursor<K>,
  batches: [Batch<K, T>],
  size: PageSize,
  source: Size,
  need: Need<K>,
  from: Size,
  limit: Size,
  entries: List<Entry<K, T>>,
  has_more: Bool,
) {
  require are_in_step(sources, cursor, batches),
    is_right_need(sources, cursor, batches, size, source, need)
  require have_distinct_ids(sources[source])
  require is_fetch_since(sources[source], need, from, limit, entries, has_more)
  claim if need.after is none or is_unmistakable(sources[source], need.offset() - 1) {
    if has_more and stops_short(sources[source], need.offset() - 1, from, entries) {
      need.inclusive_answer(entries, has_more) fails NoProgress(_)
    } else {
      need.inclusive_answer(entries, has_more) succeeds
    }
  }

  claim if need.inclusive_answer(entries, has_more) returns batch {
    is_answer(sources, cursor, need, batch)
      and batch.has_more == has_more
      and batch.entries.size == max(from + entries.size - need.offset(), 0)
  }

  if need.after is not none {
    an_inclusive_answer_follows_its_item(
      sources[source],
      need,
      need.offset() - 1,
      from,
      limit,
      entries,
      has_more,
    )
  }
}

// The caller may answer any of the needs, with more or fewer items than they ask for.
pub proof fn answers_stay_in_step<K: Ordered + Owned + Copy, T: Owned + Copy>(
  sources: [List<Entry<K, T>>],
  cursor: Cursor<K>,
  batches: [Batch<K, T>],
  size: PageSize,
  needs: [Need<K>],
  answers: [Batch<K, T>],
) {
  require are_in_step(sources, cursor, batches),
    are_right_needs(sources, cursor, batches, size, needs)
  require every answer in answers {
    any need in needs { is_answer(sources, cursor, need, answer) }
  }

  claim are_in_step(sources, cursor, batches + answers)
}

// Each need has one answer, which has all that it asked for or else ends the source.
spec fn are_full_answers<K: Owned, T: Owned>(
  sources: [List<Entry<K, T>>],
  cursor: Cursor<K>,
  needs: [Need<K>],
  answers: [Batch<K, T>],
) -> Bool {
  answers.all_distinct(answer => answer.source)
    and (every answer in answers {
      any need in needs { is_answer(sources, cursor, need, answer) }
    })
    and every need in needs {
      any answer in answers {
        is_answer(sources, cursor, need, answer)
          and (answer.entries.size >= need.amount or not answer.has_more)
      }
    }
}

pub proof fn one_round_completes_the_page<K: Ordered + Owned + Copy, T: Owned + Copy>(
  sources: [List<Entry<K, T>>],
  cursor: Cursor<K>,
  batches: [Batch<K, T>],
  size: PageSize,
  needs: [Need<K>],
  answers: [Batch<K, T>],
  all: [Batch<K, T>],
) {
  require are_in_step(sources, cursor, batches)
  require cursor.next_page(batches, size) returns :partial(_, asked) and identical(asked, needs)
  require are_full_answers(sources, cursor, needs, answers), identical(all, batches + answers)
  claim cursor.next_page(all, size) returns :full(_) | :last(_)

  answers_stay_in_step(sources, cursor, batches, size, needs, answers)
  truthful_batches_are_accepted(sources, cursor, all, size)
  prove every source in 0..cursor.marks.size {
    every need: Need<K> { not is_right_need(sources, cursor, all, size, source, need) }
  } by {
    no_need_is_left(sources, cursor, batches, size, needs, answers, all, source, need)
  }
}

// Neither the items, the cursor nor the needs change, from this cursor or any that comes after it.
pub proof fn a_passed_batch_can_be_dropped<K: Ordered + Owned + Copy, T: Owned + Copy>(
  sources: [List<Entry<K, T>>],
  cursor: Cursor<K>,
  later: Cursor<K>,
  batches: [Batch<K, T>],
  size: PageSize,
  dropped: Size,
  kept: [Batch<K, T>],
) {
  require is_at_or_past(later, cursor), are_in_step(sources, later, batches)
  require dropped < batches.size, cursor.has_passed(batches[dropped])
  require identical(kept, batches.without(dropped))
  claim are_in_step(sources, later, kept)

  // Batches that are in step are accepted, so this leaves out only a call that runs out of memory.
  claim if later.next_page(batches, size) returns before
      and later.next_page(kept, size) returns after {
    identical(before, after)
  }

  prove every mark in later.marks {
    known_count(mark, kept) == known_count(mark, batches)
      and has_ended(mark, kept) == has_ended(mark, batches)
      and not has_gap(mark, kept)
  } by {
    passed_batch_says_nothing(mark, batches, dropped, kept)
  }

  prove every a: List<Lane<K, T>> {
    every b: List<Lane<K, T>> {
      if a.size == later.marks.size
          and are_gathered(a, later, batches, size)
          and b.size == later.marks.size
          and are_gathered(b, later, kept, size) {
        identical(a, b)
      }
    }
  } by {
    lanes_are_the_same(sources, later, size, batches, kept, a, b)
  }
}

// The sources have gained any number of items at their ends. A cursor that remembers nothing, such
// as a last page's, still tells the truth about them once every batch is dropped. So the other laws
// hold for a poll, and it ends only when the added items have been shown.
pub proof fn a_poll_starts_in_step<K: Ordered + Owned, T: Owned>(
  sources: [List<Entry<K, T>>],
  cursor: Cursor<K>,
  batches: [Batch<K, T>],
  grown: [List<Entry<K, T>>],
) {
  require are_in_step(sources, cursor, batches),
    every mark in cursor.marks { mark.next is :unknown }
  require grown.size == sources.size and every at, items in grown {
    is_sorted_in(cursor.order, items)
      and identical(items.first_items(sources[at].size), sources[at])
  }

  claim are_in_step(grown, cursor, [])
}
