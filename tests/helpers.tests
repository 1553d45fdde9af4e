// Short ways to write entries and to look at outcomes, which the other tests share.

import mergepage { Entry, Need, Outcome, Page, Position }

pub type Items = List<Entry<Int, Text>>

// Each item is named for its source and key, as in "a3", and that's its id too.
pub fn items(source: Str, keys: [Int]) -> Items {
  keys.map(key => Entry { key, id: "{source}{key}", value: "{source}{key}" })
}

// Each row is a name, which is the item's id too, and a key.
pub fn named(rows: [(Str, Int)]) -> Items { rows.map(((id, key)) => Entry { key, id, value: id }) }

pub fn without_ids(entries: Items) -> Items { entries.map(entry => Entry { ..entry, id: "" }) }

pub fn need_after_a3(offset: Size = 2) -> Need<Int> {
  Need { source: "a", order: :ascending, after: Position { offset, key: 3, id: "a3" }, amount: 2 }
}

pub fn page_of<K: Owned + Copy, T: Owned + Copy>(outcome: Outcome<K, T>) -> Page<K, T> {
  match outcome {
    :full(page) | :last(page) | :partial(page, _) => page
  }
}

pub fn needs_of<K: Owned + Copy, T: Owned>(outcome: Outcome<K, T>) -> List<Need<K>> {
  if outcome is :partial(_, needs) { needs } else { [] }
}

// The kind of page and its items, as in "full: a1 b2".
pub fn summary(outcome: Outcome<Int, Text>) -> Text {
  match outcome {
    :full(page) => "full: {page.items.join(" ")}"
    :last(page) => "last: {page.items.join(" ")}"
    :partial(page, _) => "partial: {page.items.join(" ")}"
  }
}

// The same with a partial page's needs, as in "partial: a1; 2 of b from 0".
pub fn describe(outcome: Outcome<Int, Text>) -> Text {
  :partial(_, needs) = outcome else return summary(outcome)
  wanted = needs.map(need => "{need.amount} of {need.source} from {need.offset()}")
  "{summary(outcome)}; {wanted.join(", ")}"
}
