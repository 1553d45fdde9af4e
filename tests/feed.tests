// A web handler and its sources, for the examples of whole feeds. It keeps only a token between
// pages.

import mergepage { Batch, Cursor, Need, Order, Outcome, PageSize }
import ./helpers { Items, needs_of, page_of, summary }

// How a source resumes. README.md describes each of these.
pub type Way = by_key_and_id | starting_after | inclusive | checked | unchecked_offset

// A source sends up to `limit` entries at a time, or else as many as the need asks for. One that
// doesn't know its end always says that there's more.
pub data Source { items: Items, way: Way, limit: Size? = none, knows_end: Bool = true }

// How many of its items the source passes over when it's fetched for a need.
fn Source.resume_at(self, need: Need<Int>) -> Int {
  after = need.after else return 0
  sign = if need.order == :ascending { 1 } else { -1 }
  match @way {
    :by_key_and_id =>
      @items.count(item => (sign * item.key, item.id) <= (sign * after.key, after.id))
    :starting_after =>
      (@items.find_where(item => item.id == after.id) else panic("it has gone")) + 1
    :inclusive => @items.count(item => sign * item.key < sign * after.key)
    :checked => need.checked_offset()
    :unchecked_offset => need.offset()
  }
}

pub data Fetch { source: Text, from: Int, limit: Int, sent: Text }

// `batches`, `fetches` and `rounds` are those of the page that's being read, or was read last.
pub data Feed {
  sources: Map<Text, Source> = Map(),
  order: Order = :ascending,
  remembers: Bool = false,
  page_size: PageSize = 2,
  token: Text? = none,
  batches: List<Batch<Int, Text>> = [],
  fetches: List<Fetch> = [],
  rounds: List<Text> = [],
  fetch_count: Int = 0,
}

// A feed whose only source so far is called `a`.
pub fn Feed.of(take a: Source) -> Feed { Feed { sources: Map.of_pairs([("a", a)]) } }

pub fn Feed.cursor(self) -> Cursor<Int> {
  names = @sources.keys()
  start = Cursor<Int>.start(names.map(name => name[..]), @order, @remembers)
  if @token is some(token) { start.resume(token) } else { start }
}

fn Feed.outcome(self) -> Outcome<Int, Text> { @cursor().next_page(@batches, @page_size) }

pub fn Feed.needs(self) -> List<Need<Int>> { needs_of(@outcome()) }

// Answers every need once. A partial page isn't taken, and its batches are kept for the next round.
pub fn Feed.read_round(edit self) -> Text {
  if @batches.is_empty() { @fetches.clear() }
  for need in @needs() { @fetch(need) }

  outcome = @outcome()
  if outcome is :partial(_, _) { summary(outcome) } else { @take_page() }
}

// Answers only the first need and asks again, until the page is complete. Each partial page on the
// way is added to `rounds`, as in "[a5] 1 of b".
pub fn Feed.read_page(edit self) -> Text {
  @fetches.clear()
  @rounds.clear()
  loop {
    :partial(page, needs) = @outcome() else return @take_page()
    wanted = needs.map(need => "{need.amount} of {need.source}").join(", ")
    @rounds.push("[{page.items.join(" ")}] {wanted}")
    @fetch(needs[0])
  }
}

// Shows the page as it stands, even a partial one, and keeps only its token.
pub fn Feed.take_page(edit self) -> Text {
  outcome = @outcome()
  @token = page_of(outcome).cursor.token()
  @batches.clear()
  summary(outcome)
}

fn Feed.fetch(edit self, need: Need<Int>) {
  source = @sources[need.source]
  from = source.resume_at(need)
  limit = source.limit else if source.way == :checked { need.checked_amount() } else { need.amount }
  rest = source.items[min(from, source.items.size)..]
  entries = rest.first_items(limit)
  has_more = rest.size > limit or not source.knows_end

  sent = entries.map(entry => entry.value).join(" ")
  @fetches.push(Fetch { source: need.source, from, limit, sent })
  @fetch_count += 1
  @batches.push(match source.way {
    :by_key_and_id | :starting_after | :unchecked_offset => need.answer(entries, has_more)
    :inclusive => need.inclusive_answer(entries, has_more)
    :checked => need.checked_answer(entries, has_more)
  })
}
