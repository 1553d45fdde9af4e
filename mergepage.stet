// Builds pages of one merged ordering from batches that were fetched separately from several sorted
// sources. The caller does all the fetching, and this package keeps no state between calls.

pub module

must only panic explicitly

part cursor, batch, lane

// The direction in which every source is sorted. Newest first is `descending`.
pub type Order = ascending | descending

// Whether key a comes strictly before key b.
fn Order.is_before<K: Ordered>(self, a: K, b: K) -> Bool {
  match self {
    :ascending => a < b
    :descending => b < a
  }
}

pub type PageSize = Int where it >= 1

// Each case holds the name of a source. After a gap or a conflict, drop that source's batches and
// ask for the page again.
pub type PageError = gap(Text) | conflict(Text)

PageError is Shown {
  fn text(self) -> Text {
    match self {
      :gap(source) => "items are missing before a batch from {source}"
      :conflict(source) => "a batch from {source} disagrees with the cursor or with another batch"
    }
  }
}
