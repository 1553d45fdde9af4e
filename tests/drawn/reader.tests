// A caller who reads a feed of drawn sources, with drawn habits, in any way of resuming.

import mergepage { Batch, Cursor, Need, NoProgress, Outcome }
import ../helpers { page_of }
import ./model { Model, Row, Small, entries_of, number }

pub type Way = by_key_and_id | by_offset | inclusive

// How a caller might go about reading a feed.
pub data Habits {
  remembers: Bool,
  shows_partial_pages: Bool,
  keeps_batches: Bool,
  fetches_one_source: Bool,
  knows_end: Bool,
  fixed_amount: Small?,
}

// `retries` counts each source's answers that were refused as too short since the last full page.
pub data Reader {
  size: Small,
  habits: Habits,
  cursor: Cursor<Int>,
  batches: List<Batch<Int, Row>> = [],
  shown: List<Row> = [],
  retries: [Int; 4] = [0; 4],
}

pub fn Reader.new(model: Model, size: Small, habits: Habits) -> Reader {
  Reader { size, habits, cursor: model.start(habits.remembers) }
}

// Asks for a page, and shows it unless it's partial and this reader waits for more.
pub fn Reader.next_page(edit self) -> Outcome<Int, Row> {
  outcome = @cursor.next_page(@batches, @size)
  if outcome is not :partial(_, _) or @habits.shows_partial_pages {
    @shown += page_of(outcome).items
    @cursor = page_of(outcome).cursor
  }

  if outcome is :full(_) {
    @retries = [0; 4]
    @batches.retain(batch => @habits.keeps_batches and not @cursor.has_passed(batch))
  }

  outcome
}

pub fn Habits.needs_to_answer(self, needs: [Need<Int>]) -> [Need<Int>] {
  needs.first_items(if @fetches_one_source { 1 } else { needs.size })
}

// Returns none if the answer made no progress, and then the source's next fetch is longer.
pub fn Reader.fetch(edit self, model: Model, need: Need<Int>, way: Way) -> Batch<Int, Row>? {
  source = number(need.source)
  match way {
    :by_key_and_id => model.fetch(need, @habits.fixed_amount else need.amount, @habits.knows_end)
    :by_offset => model.fetch_by_offset(need, @habits)
    :inclusive => model.fetch_since(need, @habits, @retries[source]) catch NoProgress(_) {
      @retries[source] += 1
      return none
    }
  }
}

// Resumes by offset, as README.md says to.
fn Model.fetch_by_offset(self, need: Need<Int>, habits: Habits) -> Batch<Int, Row> {
  rows = @sources[number(need.source)]
  rest = rows[min(need.checked_offset(), rows.size)..]
  amount = Need { ..need, amount: habits.fixed_amount else need.amount }.checked_amount()
  entries = entries_of(rest.first_items(amount))
  has_more = if habits.knows_end { rest.size > amount } else { rest.size >= amount }
  need.checked_answer(entries, has_more)
}

// Resumes by key alone, and asks for more after each answer that was refused as too short.
fn Model.fetch_since(self, need: Need<Int>, habits: Habits, retries: Size) -> Batch<Int, Row> {
  rest = @rows_since(need)
  limit = (habits.fixed_amount else need.amount) + 4 * retries
  rows = rest.first_items(limit)
  has_more = if habits.knows_end { rest.size > limit } else { rest.size >= limit }
  need.inclusive_answer(entries_of(rows), has_more) catch NoProgress(error) {
    // Only a row that follows the position's own is known to be new.
    expect has_more and rows.all(row => row.key == need.after?.key)
    expect rows[..limit - 1].all(row => "{row.id}" != need.after?.id)
    fail error
  }
}
