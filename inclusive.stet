// The inclusive way to answer a need, for a source that resumes only by a "since" key and sends the
// items with that key too.

part of mergepage

// The answer has entries with the position's key, but its own item can't be picked out from them,
// so there's no telling which are new. It has been deleted, or they don't have ids of their own.
pub data AmbiguousRepeats { source: Text }

AmbiguousRepeats is Shown {
  fn text(self) -> Text {
    "can't tell which entries with equal keys from {@source} are repeats"
  }
}

// The answer says that there's more, but all of its entries were left out, so the same fetch would
// be made for ever. A longer one for the same need may succeed.
pub data NoProgress { source: Text }

NoProgress is Shown {
  fn text(self) -> Text {
    "the answer from {@source} is too short to get past its repeats"
  }
}

// Makes a batch from all that was fetched from the key of the need's position on, that key
// included. The entries at the front with that key are left out, up to and including the position's
// own item. An error's index counts them too, but the need's amount doesn't. If you can't tell
// whether the source has more, say that it has just when the answer is as long as it could be.
pub fn Need.inclusive_answer<K: Ordered + Owned + Copy, T: Owned>(
  self,
  take entries: List<Entry<K, T>>,
  has_more: Bool,
) -> Batch<K, T> fails AmbiguousRepeats | NoProgress | BatchError {
  claim never panics
  claim if fails AmbiguousRepeats(error) { error.source == @source }
  claim if fails NoProgress(error) { error.source == @source }
  claim fails NoProgress(_) == (has_more and has_nothing_new(@after, old entries))
  claim if succeeds { result.source == @source and result.order == @order }
  claim if succeeds {
    identical(result.after, @after) and result.has_more == has_more
  }

  claim if succeeds {
    are_repeats(@after, old entries, (old entries).size - result.entries.size)
      and identical(result.entries, (old entries).last_items(result.entries.size))
      and can_follow(@order, @after, result.entries)
  }

  // A caller whose source sends something is never left to make the same fetch again.
  claim if succeeds and (old entries).size > 0 { result.entries.size > 0 or not result.has_more }

  // Where no entry at the front has the position's key, this is an ordinary answer.
  claim if @after is none or (old entries).first()?.key != @after?.key {
    succeeds == can_follow(@order, @after, old entries)
  }

  position = @after else return @answer(entries, has_more)
  tied = entries.find_where(entry => entry.key != position.key) else entries.size

  // A page can end among equal keys, so those that follow the position's own item are new.
  own = position.find_among(entries[..tied])
  repeats = if own is some(at) { at + 1 } else { tied }

  // The three refusals have to come in this order. `repeats` can't be trusted for an answer that's
  // too short, so that's refused before the rest is checked. Ambiguity comes last, since it makes
  // the caller start the feed again, where a longer fetch or a mended query might have been enough.

  // An answer that stops among the equal keys has to get past the position's own item. Any number
  // of items may have no id, so one that has none could still be among those that weren't sent.
  if has_more and tied > 0 and tied == entries.size {
    if repeats == tied or position.id.is_empty() { fail NoProgress { source: @source } }
  }

  batch = Batch.check_and_make(@source, @order, @after, entries, repeats, has_more)

  // Going on past these entries could skip one.
  if own is none and tied > 0 { fail AmbiguousRepeats { source: @source } }

  batch
}

// Which of the entries with this position's key has its id, if just one does.
fn Position.find_among<K: Owned, T: Owned>(self, tied: [Entry<K, T>]) -> Size? {
  at = try tied.find_where(entry => entry.id == @id)
  if tied[at + 1..].any(entry => entry.id == @id) { none } else { at }
}
