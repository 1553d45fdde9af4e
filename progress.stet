// How far a page has to get with what's on hand, in terms that share no logic with the package's
// code. None of this is compiled.

part of mergepage

// How many of a source's items have been shown or fetched, given that its batches have no gap.
spec fn known_count<K: Owned, T: Owned>(mark: Mark<K>, batches: [Batch<K, T>]) -> Int {
  claim result >= count_behind(mark.position)
  claim every batch in batches {
    if batch.source == mark.source { end_offset(batch) <= result }
  }

  claim result == count_behind(mark.position)
    or any batch in batches { batch.source == mark.source and end_offset(batch) == result }

  last = batches.last() else return count_behind(mark.position)
  earlier = known_count(mark, batches[..batches.size - 1])
  if last.source == mark.source { max(earlier, end_offset(last)) } else { earlier }
}

// The batch that reaches furthest says whether there's more. On a tie it's the one that starts
// later, and then the one that's later in the list.
spec fn has_last_word<K: Owned, T: Owned>(mark: Mark<K>, batches: [Batch<K, T>], at: Int) -> Bool {
  batch = batches.get(at) else return false
  batch.source == mark.source
    and end_offset(batch) == known_count(mark, batches)
    and every i, other in batches {
      if other.source == mark.source and end_offset(other) == end_offset(batch) {
        first_offset(other) < first_offset(batch)
          or (first_offset(other) == first_offset(batch) and i <= at)
      }
    }
}

spec fn has_ended<K: Owned, T: Owned>(mark: Mark<K>, batches: [Batch<K, T>]) -> Bool {
  any at, batch in batches { has_last_word(mark, batches, at) and not batch.has_more }
}
