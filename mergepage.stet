// Builds pages of one merged ordering from batches that were fetched separately from several sorted
// sources. The caller does all the fetching, and this package keeps no state between calls.

pub module

must only panic explicitly

part cursor, batch

// The direction in which every source is sorted. Newest first is `descending`.
pub type Order = ascending | descending

// Whether key a comes strictly before key b.
fn Order.is_before<K: Ordered>(self, a: K, b: K) -> Bool {
  match self {
    :ascending => a < b
    :descending => b < a
  }
}
