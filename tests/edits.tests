// Examples of a feed by score, in which an item gets a new key between pages. As in a web handler,
// only a token is kept.

import mergepage { Batch, Cursor, Need, SourceShifted }
import ./helpers { Items, named }

type Way = starting_after | by_key_and_id | inclusive | checked

data Feed { a: Items, way: Way, token: Text? = none }

// The source sends up to three entries at a time.
fn Feed.fetch(self, need: Need<Int>) -> Batch<Int, Text> {
  rest = @a[@resume_at(need)..]
  (entries, has_more) = (rest.first_items(3), rest.size > 3)
  match @way {
    :starting_after | :by_key_and_id => need.answer(entries, has_more)
    :inclusive => need.inclusive_answer(entries, has_more)
    :checked => need.checked_answer(entries, has_more)
  }
}

fn Feed.resume_at(self, need: Need<Int>) -> Int {
  after = need.after else return 0
  match @way {
    :starting_after => (@a.find_where(entry => entry.id == after.id) else panic("it's there")) + 1
    :by_key_and_id => @a.count(entry => (-entry.key, entry.id) <= (-after.key, after.id))
    :inclusive => @a.count(entry => entry.key > after.key)
    :checked => need.checked_offset()
  }
}

fn Feed.read_page(edit self) -> Text {
  start = Cursor<Int>.start(["a"], :descending)
  cursor = if @token is some(token) { start.resume(token) } else { start }
  :partial(_, needs) = cursor.next_page(List<Batch<Int, Text>>(), 2) else panic("no needs")
  (kind, page) = match cursor.next_page([@fetch(needs[0])], 2) {
    :full(page) => ("full", page)
    :last(page) => ("last", page)
    :partial(page, _) => ("partial", page)
  }

  @token = page.cursor.token()
  "{kind}: {page.items.join(" ")}"
}

// The last item on page one drops to the bottom.
fn after_edit(way: Way) -> Feed {
  var feed = Feed { a: named([("p", 9), ("q", 7), ("r", 5), ("s", 3)]), way }
  expect feed.read_page() == "full: p q"
  feed.a = named([("p", 9), ("r", 5), ("s", 3), ("q", 1)])
  feed
}

test "starting after an id loses unchanged items if that item's key changes" {
  var feed = after_edit(:starting_after)
  expect feed.read_page() == "last: "
}

test "by key, an edited item may be shown again, and the others are shown once" {
  var feed = after_edit(each(Way.by_key_and_id, Way.inclusive))
  expect feed.read_page() == "full: r s"
  expect feed.read_page() == "last: q"
}

test "by key, an item that moves behind the cursor is missed, and the others are shown once" {
  var feed = after_edit(each(Way.by_key_and_id, Way.inclusive))
  feed.a = named([("r", 10), ("p", 9), ("q", 7), ("s", 3)])
  expect feed.read_page() == "last: s"
}

test "the checked way refuses a source whose last shown item has a new key" {
  var feed = after_edit(:checked)
  expect feed.read_page() fails SourceShifted { source: "a" }

  // It needn't have moved.
  feed.a = named([("p", 9), ("q", 6), ("r", 5), ("s", 3)])
  expect feed.read_page() fails SourceShifted { source: "a" }
}
