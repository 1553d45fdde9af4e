// Joins one source's batches into the run of entries that directly follows the cursor.

part of mergepage

// `next` is what's known to follow these entries in their source.
type Lane<K: Owned, T: Owned> {
  after: Position<K>?,
  entries: List<read Entry<K, T>>,
  next: Next<K>,
} where offset_of(after) + entries.size <= max_offset

// A lane's offsets are counted as a batch's are. It can't be a batch, since it borrows its entries,
// and sharing `start` and `end` through a trait leaves a sum that importers can't prove.
fn Lane.start(self) -> Size { offset_of(@after) }
fn Lane.end(self) -> Size { @start() + @entries.size }
fn Lane.holds(self, offset: Size) -> Bool { @start() <= offset < @end() }
fn Lane.has_more(self) -> Bool { @next is not :end }

fn Lane.position_at<K: Owned + Copy, T: Owned>(self, offset: Size) -> Position<K>? {
  require @start() <= offset <= @end()

  if offset == @start() { @after } else { @entries[offset - @start() - 1].position(offset) }
}

fn Lane.next_at<K: Owned + Copy, T: Owned>(self, offset: Size) -> Next<K> {
  require @start() <= offset <= @end()

  if offset < @end() { :key(@entries[offset - @start()].key) } else { @next }
}

// The earliest key that the source's items after this lane could have. It's none if they could have
// any.
fn Lane.frontier<K: Owned + Copy, T: Owned>(self) -> K? {
  claim identical(result, last_known_key(self))

  if @next is :key(key) { key } else { @entries.last()?.key else @after?.key }
}

// Whether a batch that the mark hasn't passed reaches the lane, and has the same items wherever
// they overlap or touch.
fn Lane.agrees_with<K: Equal + Owned + Copy, T: Owned>(self, batch: Batch<K, T>) -> Bool {
  claim result == matches(self, batch)

  if batch.end() < @start() { return false }
  if @start() <= batch.start() <= @end() and @position_at(batch.start()) != batch.after {
    return false
  }

  // Each of the batch's entries gives the position that follows it.
  for offset in max(@start(), batch.start() + 1)..=min(@end(), batch.end()) {
    if @position_at(offset) != batch.entry_at(offset - 1).position(offset) { return false }
  }

  true
}

// Takes at most `size` entries, since a page can't use more. So a page costs the same however much
// is on hand.
fn gather<K: Ordered + Owned + Copy, T: Owned>(
  mark: Mark<K>,
  batches: [Batch<K, T>],
  size: PageSize,
) -> Lane<K, T> fails PageError {
  claim if succeeds {
    identical(result.after, mark.position) and is_known_of(result, mark, batches)
  }

  claim if succeeds { has_all_that_fits(result, mark, batches, size) }
  claim if succeeds {
    not has_gap(mark, batches) and not has_conflict(mark, batches, size)
  }

  claim if fails :gap(source) { source == mark.source and has_gap(mark, batches) }
  claim if fails :conflict(source) { source == mark.source and has_conflict(mark, batches, size) }
  claim succeeds or fails :gap(_) or fails :conflict(_)

  var lane = Lane<K, T> { after: mark.position, entries: [], next: :unknown }

  // The offset up to which the source is on hand, which is past the lane's end once that's full.
  var reach = lane.start()

  // Which of the unpassed batches last set that.
  spec var deciding = -1
  unpassed = unpassed_batches(mark, batches)
  for count, at in unpassed {
    invariant identical(lane.after, mark.position) and lane.end() == min(reach, lane.start() + size)
    invariant (lane.next is :key(_)) == (lane.end() < reach)
    invariant if count == 0 {
      lane.next is :unknown and reach == lane.start()
    } else {
      0 <= deciding < count
        and batches[unpassed[deciding]].end() == reach
        and (lane.end() < reach or batches[unpassed[deciding]].has_more == lane.has_more())
    }

    invariant every i in 0..count {
      if i > deciding { batches[unpassed[i]].end() < reach }
    }

    invariant every offset in lane.start()..reach { is_fetched(batches, mark.source, offset) }
    invariant every i in 0..count {
      batches[unpassed[i]].end() <= reach and matches(lane, batches[unpassed[i]])
    }

    batch = batches[at]
    if batch.start() > reach { fail :gap(mark.source) }
    if not lane.agrees_with(batch) { fail :conflict(mark.source) }
    if batch.end() < reach { continue }

    // Once a batch has held an entry that the lane has no room for, later ones are only checked.
    if lane.end() == reach {
      while lane.entries.size < size and lane.end() < batch.end() {
        lane.entries.push(batch.entry_at(lane.end()))
      }

      lane.next = batch.next_at(lane.end())
    }

    reach = batch.end()
    spec deciding = count
  }

  prove reach == known_count(mark, batches)
  prove if unpassed.size > 0 { has_last_word(mark, batches, unpassed[deciding]) }
  prove is_reached(mark, batches) == (unpassed.size > 0)

  // Batches outrank what's remembered. Any batch says whether there's more, but it takes an item or
  // the source's end to replace a key.
  still_stands = match mark.next {
    :end => unpassed.is_empty()
    :key(_) => lane.entries.is_empty() and lane.has_more()
    :unknown => false
  }

  if still_stands { lane.next = mark.next }
  lane
}

// The indexes of a source's batches that its mark hasn't passed, ordered by where they start.
fn unpassed_batches<K: Ordered + Owned, T: Owned>(
  mark: Mark<K>,
  batches: [Batch<K, T>],
) -> List<Size> {
  claim every at in result { at < batches.size and is_unpassed(mark, batches[at]) }
  claim every at, batch in batches {
    if is_unpassed(mark, batch) { result.has(at) }
  }

  claim every j in 0..result.size {
    every i in 0..j { is_older(batches, result[i], result[j]) }
  }

  var found = List<Size>()
  for at, batch in batches {
    invariant every j in 0..found.size {
      every i in 0..j { found[i] < found[j] }
    }

    if batch.source == mark.source and not mark.has_passed(batch) { found.push(at) }
  }

  // The sort is stable, so batches that start together stay in the caller's order.
  found.sort_by(at => batches[at].start())

  found
}

// A batch that ends just at the mark still counts, since it may say that the source ends there.
// So does one that holds a later key, whatever its offsets say, since that item hasn't been shown.
fn Mark.has_passed<K: Ordered + Owned, T: Owned>(self, batch: Batch<K, T>) -> Bool {
  position = @position else return false
  if batch.entries.last() is some(last) and batch.order.is_before(position.key, last.key) {
    return false
  }

  batch.end() < position.offset
}
