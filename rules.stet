// What the package promises, in terms that share no logic with its code. None of this is compiled.

part of mergepage

spec fn sorts_before<K: Ordered>(order: Order, a: K, b: K) -> Bool {
  if order == :ascending { a < b } else { a > b }
}

// The merged order: by key, then by source, and then by each source's own order.
spec fn ranks_before<K: Ordered>(order: Order, a_key: K, a: Place, b_key: K, b: Place) -> Bool {
  if a_key != b_key { return sorts_before(order, a_key, b_key) }
  if a.source != b.source { a.source < b.source } else { a.offset < b.offset }
}
