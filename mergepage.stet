// Builds pages of one merged ordering from batches that were fetched separately from several sorted
// sources. The caller does all the fetching, and this package keeps no state between calls.

pub module

// This module and its parts have no `must` line or `proved require`. Each importer would have to
// prove them again for its own key type, and with float keys it couldn't be released. The
// `must not panic` is in proved.stet, which no importer gets.

part cursor
part batch
part offsets
part inclusive
part lane
part merge
part page
part token

// What the package promises, in terms that share no logic with its code. None of it is compiled.
part claims/order
part claims/skips
part claims/progress
part claims/acceptance
part claims/checked_answers
part claims/inclusive_answers
part claims/remembering
part claims/next_call

// The steps that prove it.
part proofs/lanes
part proofs/stretch
part proofs/skips
part proofs/waiting
part proofs/outcomes
part proofs/rounds
part proofs/remembered
part proofs/keys

// The direction in which every source is sorted. Newest first is `descending`.
pub type Order = ascending | descending

// Whether key a comes strictly before key b.
fn Order.is_before<K: Ordered>(self, a: K, b: K) -> Bool {
  match self {
    :ascending => a < b
    :descending => b < a
  }
}

pub type PageSize = Int where it >= 1

// The cursor follows these items, so keep it only if you show them.
pub data Page<K: Owned, T: Owned> { items: List<T>, cursor: Cursor<K> }

pub type Outcome<K: Owned, T: Owned> =
  // The page is full, and there may be more after it.
  | full(Page<K, T>)
  // Every source has ended. The page may be short, or empty. To poll from its cursor, drop every
  // batch first.
  | last(Page<K, T>)
  // The page has the items that are certain so far. The first need is the source to fetch next, and
  // fetching all of them completes the page.
  | partial(Page<K, T>, List<Need<K>>)

// A request for the next `amount` items of a source after a position, or from its start if that's
// none. You may fetch more than that, or fewer.
pub data Need<K: Owned> { source: Text, order: Order, after: Position<K>?, amount: PageSize }

// How many of the source's items lie behind the need. Resuming there is only safe for a source that
// never changes. For any other, use `checked_offset`, `checked_amount` and `checked_answer`.
pub fn Need.offset(self) -> Size { offset_of(@after) }

// Makes a batch of what was fetched for this need.
pub fn Need.answer<K: Ordered + Owned + Copy, T: Owned>(
  self,
  take entries: List<Entry<K, T>>,
  has_more: Bool,
) -> Batch<K, T> fails BatchError {
  claim succeeds == can_follow(@order, @after, old entries)

  Batch.new(@source, @order, @after, entries, has_more)
}

// Each case holds the name of a source. After a gap or a conflict, drop that source's batches and
// ask for the page again. A conflict means that the source has changed, so if it resumes by offset,
// only `checked_answer` or starting the feed again is sure to skip nothing.
pub type PageError = unknown_source(Text) | wrong_order(Text) | gap(Text) | conflict(Text)

PageError is Shown {
  fn text(self) -> Text {
    match self {
      :unknown_source(source) => "the cursor has no source called {source}"
      :wrong_order(source) => "a batch from {source} is sorted the other way from the cursor"
      :gap(source) => "items are missing before a batch from {source}"
      :conflict(source) => "a batch from {source} disagrees with the cursor or with another batch"
    }
  }
}

// Returns the page after this cursor, or as much of it as is certain. A source may have any number
// of batches, in any order, and they may hold items that earlier pages have shown.
pub fn Cursor.next_page<K: Ordered + Owned + Copy, T: Owned + Copy>(
  self,
  batches: [Batch<K, T>],
  size: PageSize,
) -> Outcome<K, T> fails PageError {
  claim never panics
  claim terminates
  claim succeeds == are_acceptable(self, batches, size)
  claim if fails PageError(error) { is_reason(self, batches, size, error) }

  // However the sources have changed, a fetched item with a later key isn't taken as already shown.
  claim if succeeds {
    every batch in batches {
      if is_sorted_in(batch.order, batch.entries) { loses_nothing_of(self, batch) }
    }
  }

  // These two hold however wrong what's remembered has become.
  claim if succeeds { shows_all_that_it_passes(self, batches, result) }
  claim if succeeds { remembers_what_is_known(self, batches, result) }

  // Whatever the unfetched items turn out to be, this is what comes next in the full merge.
  claim if succeeds {
    every sources: List<List<Entry<K, T>>> {
      if describes(self, batches, sources) { is_right(sources, self, size, result) }
    }
  }

  claim if succeeds {
    every sources: List<List<Entry<K, T>>> {
      if describes(self, batches, sources) {
        holds_nothing_back(sources, self, batches, result)
          and asks_for_just_enough(sources, self, batches, size, result)
          and asks_soonest_first(sources, self, batches, result)
      }
    }
  }

  // The page depends only on the lanes, which is why a batch that no lane uses can be dropped.
  claim if succeeds {
    any gathered: List<Lane<K, T>> {
      are_gathered(gathered, self, batches, size) and is_made_from(self, gathered, size, result)
    }
  }

  for batch in batches {
    if not @marks.any(mark => mark.source == batch.source) { fail :unknown_source(batch.source) }
    if batch.order != @order { fail :wrong_order(batch.source) }
  }

  var lanes = List<Lane<K, T>>()
  for at, mark in @marks {
    invariant lanes.size == at and are_gathered(lanes, self, batches, size)

    lanes.push(gather(mark, batches, size))
  }

  @page_from(lanes, size)
}

// Whether the cursor has gone past a batch, so that dropping it changes no later page.
pub fn Cursor.has_passed<K: Ordered + Owned, T: Owned>(self, batch: Batch<K, T>) -> Bool {
  // Nothing that's still to come is dropped with it.
  claim if result and is_sorted_in(batch.order, batch.entries) { loses_nothing_of(self, batch) }
  claim result == any mark in @marks {
    mark.source == batch.source and ends_behind(mark, batch) and not ends_on_later_key(mark, batch)
  }

  @marks.any(mark => mark.source == batch.source and mark.has_passed(batch))
}
