// A web handler over a source with a query and one with only offsets. It keeps just a token between
// requests, remembers where each source goes on, and polls once the feed has ended.

import mergepage { Batch, Cursor, Entry, Need }

// These stand in for your sources. Each row is an hour and an id, newest first.
data Sources { comments: List<(Int, Int)>, uploads: List<(Int, Int)> }

fn Sources.fetch(self, need: Need<Int>) -> Batch<Int, Text> {
  if need.source == "comments" { @fetch_comments(need) } else { @fetch_uploads(need) }
}

fn Sources.fetch_comments(self, need: Need<Int>) -> Batch<Int, Text> {
  // WHERE (hour, id) < (?, ?) ORDER BY hour DESC, id DESC
  rest = if need.after is some(after) {
    id = after.id.to_int() else fail BadId {}
    @comments.filter(row => row < (after.key, id))
  } else {
    @comments
  }

  need.answer(
    entries(need.source, rest.first_items(need.amount)),
    has_more: rest.size > need.amount,
  )
}

fn Sources.fetch_uploads(self, need: Need<Int>) -> Batch<Int, Text> {
  // ?offset= and ?limit=
  rest = @uploads[min(need.checked_offset(), @uploads.size)..]
  limit = need.checked_amount()
  need.checked_answer(entries(need.source, rest.first_items(limit)), has_more: rest.size > limit)
}

fn entries(source: Str, rows: [(Int, Int)]) -> List<Entry<Int, Text>> {
  rows.map(((hour, id)) => Entry { key: hour, id: "{id}", value: "{source}@{hour}" })
}

data BadId {}

// The token is for the next page, or after the last page, for polling.
data Reply { items: List<Text>, token: Text, is_last: Bool }

// A web handler. It starts each request with no batches, as a poll has to.
fn load_page(sources: Sources, token: Str?) -> Reply {
  start = Cursor<Int>.start(["comments", "uploads"], :descending, remembers: true)
  cursor = if token is some(text) { start.resume(text) } else { start }
  var batches = List<Batch<Int, Text>>()
  loop {
    match cursor.next_page(batches, 3) {
      :full(page) => return Reply { items: page.items, token: page.cursor.token(), is_last: false }
      :last(page) => return Reply { items: page.items, token: page.cursor.token(), is_last: true }
      :partial(_, needs) => batches.push(sources.fetch(needs[0]))
    }
  }
}

fn main() {
  var sources = Sources {
    comments: [(17, 4), (12, 3), (12, 2), (9, 1)],
    uploads: [(16, 2), (12, 1)],
  }

  var token: Text? = none
  loop {
    reply = load_page(sources, token)
    Console.print(reply.items.join(" "))
    token = reply.token
    if reply.is_last { break }
  }

  // An old upload is imported, and polling finds it.
  sources.uploads.push((8, 3))
  Console.print(load_page(sources, token).items.join(" "))
}
