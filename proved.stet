// Generic code is proved only for the types that something uses it with, or else for Int. This file
// has the claims proved for the usual keys of an activity screen too. Users can't import it.

// An importer may say this too, so every call has to meet it. Here it asks nothing of other keys.
must not panic

import json { Json }
import ./mergepage { Batch, Cursor, Entry, Need, Outcome, Page, PageSize }

// Whatever the calls and the laws take.
pub data Arguments<K: Owned> {
  sources: List<List<Entry<K, Text>>>,
  cursor: Cursor<K>,
  batches: List<Batch<K, Text>>,
  size: PageSize,
  page: Page<K, Text>,
  need: Need<K>,
  entries: List<Entry<K, Text>>,
  others: List<Batch<K, Text>>,
  token: Text,
}

pub fn by_number(given: Arguments<Int>) -> Outcome<Int, Text> { use_everything(given) }

pub fn by_time(given: Arguments<Moment>) -> Outcome<Moment, Text> { use_everything(given) }

pub fn by_time_and_id(given: Arguments<(Moment, Int)>) -> Outcome<(Moment, Int), Text> {
  use_everything(given)
}

pub fn by_text(given: Arguments<Text>) -> Outcome<Text, Text> { use_everything(given) }

fn use_everything<K: Ordered + Json + Owned + Copy>(given: Arguments<K>) -> Outcome<K, Text> {
  // This step is here for the laws that it applies.
  proof mergepage.apply_every_law(
    given.sources, given.cursor, given.batches, given.size, given.page, given.need, given.others,
  )

  var batches = given.batches + [given.need.answer(given.entries, has_more: true)]
  batches.push(given.need.checked_answer(given.entries, has_more: true))
  batches.push(given.need.inclusive_answer(given.entries, has_more: true))
  batches.retain(batch => not given.cursor.has_passed(batch))
  _ = (given.need.offset(), given.need.checked_offset(), given.need.checked_amount())
  start = Cursor<K>.start([given.need.source], given.need.order)
  _ = start.resume(given.cursor.forget_all().token())
  given.cursor.resume(given.token).forget(given.need.source).next_page(batches, given.size)
}
