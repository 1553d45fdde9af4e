// The checked way to answer a need by offset. An insert or a delete moves all of a source's later
// items, so the item at the need's position is fetched again, to see that it's still there.

part of mergepage

// The item at the need's position is no longer at its offset. Start the feed again, with no
// batches.
pub data SourceShifted { source: Text }

SourceShifted is Shown {
  fn text(self) -> Text { "the source {@source} has shifted since it was last fetched" }
}

// How many items to pass over when you fetch for `checked_answer`.
pub fn Need.checked_offset(self) -> Size {
  if @offset() == 0 { 0 } else { @offset() - 1 }
}

// How many items to ask for when you fetch for `checked_answer`.
pub fn Need.checked_amount(self) -> PageSize {
  // A page may be as large as an Int, which is already more than any source can have.
  if @after is none { @amount } else { @amount.saturating_add(1) }
}

// Makes a batch from all that was fetched at `checked_offset`. If the need has a position, the
// first entry has to be the item there, and is left out. An error's index counts that entry too.
pub fn Need.checked_answer<K: Ordered + Owned + Copy, T: Owned>(
  self,
  take entries: List<Entry<K, T>>,
  has_more: Bool,
) -> Batch<K, T> fails SourceShifted | BatchError {
  claim never panics
  claim fails SourceShifted(_) == not starts_with_position(@after, old entries)
  claim if fails SourceShifted(error) { error.source == @source }
  claim if starts_with_position(@after, old entries) {
    succeeds == can_follow(@order, @after, (old entries)[repeated_count(@after)..])
  }

  claim if succeeds {
    identical(result.entries, (old entries)[repeated_count(@after)..])
      and result.has_more == has_more
  }

  position = @after else return @answer(entries, has_more)

  // No item is at offset 0, but a forged token can say that one is.
  if position.offset == 0
      or entries.is_empty()
      or entries[0].position(position.offset) != position {
    fail SourceShifted { source: @source }
  }

  Batch.check_and_make(@source, @order, @after, entries, repeats: 1, has_more)
}
