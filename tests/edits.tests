// Examples of a feed by score, in which an item gets a new key between pages. As in a web handler,
// only a token is kept.

import mergepage { SourceShifted }
import ./feed { Feed, Source, Way }
import ./helpers { named }

// The last item on page one drops to the bottom.
fn after_edit(way: Way) -> Feed {
  a = Source { items: named([("p", 9), ("q", 7), ("r", 5), ("s", 3)]), way, limit: 3 }
  var feed = Feed { ..Feed.of(a), order: :descending }
  expect feed.read_round() == "full: p q"
  feed.sources["a"].items = named([("p", 9), ("r", 5), ("s", 3), ("q", 1)])
  feed
}

test "starting after an id loses unchanged items if that item's key changes" {
  var feed = after_edit(:starting_after)
  expect feed.read_round() == "last: "
}

test "by key, an edited item may be shown again, and the others are shown once" {
  var feed = after_edit(each(Way.by_key_and_id, Way.inclusive))
  expect feed.read_round() == "full: r s"
  expect feed.read_round() == "last: q"
}

test "by key, an item that moves behind the cursor is missed, and the others are shown once" {
  var feed = after_edit(each(Way.by_key_and_id, Way.inclusive))
  feed.sources["a"].items = named([("r", 10), ("p", 9), ("q", 7), ("s", 3)])
  expect feed.read_round() == "last: s"
}

test "the checked way refuses a source whose last shown item has a new key" {
  var feed = after_edit(:checked)
  expect feed.read_round() fails SourceShifted { source: "a" }

  // It needn't have moved.
  feed.sources["a"].items = named([("p", 9), ("q", 6), ("r", 5), ("s", 3)])
  expect feed.read_round() fails SourceShifted { source: "a" }
}
