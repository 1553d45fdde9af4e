// Which batches the package accepts, in terms that share no logic with its code. None of this is
// compiled.

part of mergepage

spec fn count_behind<K: Owned>(position: Position<K>?) -> Size { position?.offset else 0 }

// The entries are sorted, and none of them is the item at the position or one that precedes it.
spec fn can_follow<K: Ordered + Owned, T: Owned>(
  order: Order,
  after: Position<K>?,
  entries: [Entry<K, T>],
) -> Bool {
  count_behind(after) + entries.size <= 1 << 56
    and is_sorted_in(order, entries)
    and every entry in entries {
      if after is some(position) {
        sorts_before(order, position.key, entry.key)
          or (entry.key == position.key and (entry.id == "" or entry.id != position.id))
      }
    }
}
