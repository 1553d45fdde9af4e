// Reads whole feeds whose drawn sources change, and looks for a row that's skipped or repeated.

import mergepage { AmbiguousRepeats, Need, Order, SourceShifted }
import ../helpers { needs_of, page_of }
import ./model { Lives, Model, Row, Small, World, number }
import ./reader { Habits, Reader, Way }

// Whether a new row comes after all of its source that's shown or on hand. Nothing does while a
// batch or the cursor says that the source has ended.
fn Model.is_ahead(self, added: Row, reader: Reader) -> Bool {
  own = reader.batches.filter(batch => number(batch.source) == added.source)
  known = reader.shown.filter(row => row.source == added.source)
    + own.flat_map(batch => batch.entries.map(entry => entry.value))

  reader.cursor.marks[added.source].next != :end
    and own.all(batch => batch.has_more)
    and known.all(row => @rank(row) < @rank(added))
}

// Whether the item at a need's position has gone, or is at another offset.
fn Model.has_shifted(self, need: Need<Int>) -> Bool {
  after = need.after else return false
  source = number(need.source)
  @sources[source].get(after.offset - 1) != Row { key: after.key, source, id: number(after.id) }
}

// Whether the item at a need's position has gone, and others with its key are still there.
fn Model.has_only_ties(self, need: Need<Int>) -> Bool {
  after = need.after else return false
  tied = @sources[number(need.source)].filter(row => row.key == after.key)
  tied.size > 0 and tied.all(row => row.id != number(after.id))
}

// Reads a feed whose sources change between any two fetches, until it ends or is rightly refused.
fn expect_no_skip_or_repeat(
  world: World,
  lives: Lives,
  order: Order,
  size: Small,
  habits: Habits,
  way: Way,
) {
  model = Model.of(world, order)
  var reader = Reader.new(model, size, habits), time = 0

  // A row is owed if it was there at the start, was added ahead or has been fetched, until it's
  // deleted.
  var owed = model.at(0, lives).merged()
  for _ in 0..500 {
    outcome = reader.next_page()
    shown = reader.shown

    // This is checked on every page, since a later refusal wouldn't make up for a skip.
    expect Set.of(shown).size == shown.size
    expect owed.all(row => {
      shown.has(row) or shown.all(other => {
        other.source != row.source or model.rank(other) < model.rank(row)
      })
    })

    if outcome is :last(_) {
      expect owed.all(row => shown.has(row))
      lasting = model.merged().filter(row => lives[row.source][row.id] == :stays)
      expect shown.filter(row => lasting.has(row)) == lasting
      return
    }

    for need in habits.needs_to_answer(needs_of(outcome)) {
      now = model.at(time, lives)
      earlier = model.at(time - 1, lives).merged()
      owed += now.merged().filter(row => not earlier.has(row) and model.is_ahead(row, reader))
      time += 1
      answer = reader.fetch(now, need, way) catch error {
        match error {
          SourceShifted(_) => { expect now.has_shifted(need) }
          AmbiguousRepeats(_) => { expect now.has_only_ties(need) }
          else => fail error
        }

        return
      }

      batch = answer else continue
      expect way != :by_offset or not now.has_shifted(need)
      owed += batch.entries.map(entry => entry.value)
      owed.retain(row => now.sources[row.source].has(row))
      reader.batches.push(batch)
    }
  }

  panic("the feed never ended")
}

test "by key and id, no row is repeated or skipped, and nothing is refused" (
  world: World,
  lives: Lives,
  order: Order,
  size: Small,
  habits: Habits,
) {
  expect_no_skip_or_repeat(world, lives, order, size, habits, :by_key_and_id)
}

test "by offset, no row is repeated or skipped, and only a source that has shifted is refused" (
  world: World,
  lives: Lives,
  order: Order,
  size: Small,
  habits: Habits,
) {
  expect_no_skip_or_repeat(world, lives, order, size, habits, :by_offset)
}

test "by key alone, no row is repeated or skipped, and only ties with a deleted row are ambiguous" (
  world: World,
  lives: Lives,
  order: Order,
  size: Small,
  habits: Habits,
) {
  expect_no_skip_or_repeat(world, lives, order, size, habits, :inclusive)
}
