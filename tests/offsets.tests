// Examples of feeds whose sources offer only an offset and a limit. As in a web handler, only a
// token is kept between pages.

import mergepage { Batch, Cursor, Entry, Need, PageSize }

type Items = List<Entry<Int, Text>>

// Each item is named for its source and key, as in "a3", and that's its id too.
fn items(source: Str, keys: [Int]) -> Items {
  keys.map(key => Entry { key, id: "{source}{key}", value: "{source}{key}" })
}

data Feed { sources: Map<Text, Items>, token: Text? = none }

// Fetches as README.md says to.
fn Feed.fetch(self, need: Need<Int>) -> Batch<Int, Text> {
  source = @sources[need.source]
  rest = source[min(need.offset(), source.size)..]
  need.answer(rest.first_items(need.amount), has_more: rest.size > need.amount)
}

fn Feed.read_page(edit self, size: PageSize) -> Text {
  names = @sources.keys()
  start = Cursor<Int>.start(names.map(name => name[..]), :ascending)
  cursor = if @token is some(token) { start.resume(token) } else { start }
  :partial(_, needs) = cursor.next_page(List<Batch<Int, Text>>(), size) else panic("no needs")
  (kind, page) = match cursor.next_page(needs.map(need => @fetch(need)), size) {
    :full(page) => ("full", page)
    :last(page) => ("last", page)
    :partial(page, _) => ("partial", page)
  }

  @token = page.cursor.token()
  "{kind}: {page.items.join(" ")}"
}

fn after_page_one() -> Feed {
  var feed = Feed { sources: Map() }
  feed.sources["a"] = items("a", [1, 3, 5, 7])
  feed.sources["b"] = items("b", [2, 4])
  expect feed.read_page(3) == "full: a1 b2 a3"
  feed
}

test "a source that has lost an item before its position is refused" {
  var feed = after_page_one()
  feed.sources["a"] = items("a", [3, 5, 7])
  expect feed.read_page(3) fails _
}
