// Reads whole feeds through the public interface, and compares them with a plain sort.

import ./helpers { needs_of, page_of }
import mergepage {
  AmbiguousRepeats, Batch, Cursor, Entry, Need, Next, NoProgress, Order, SourceShifted,
}

// With so few keys, most are equal to another.
type Key = Int where 0 <= it <= 3
type Keys = List<Key> where it.size <= 8
type World = List<Keys> where it.size <= 4
type Small = Int where 1 <= it <= 6

data Row { key: Int, source: Int, id: Int }

// Each source holds its rows by rank, which is the order that the spec asks for.
data Model { order: Order, sources: List<List<Row>> }

fn Model.of(world: [Keys], order: Order) -> Model {
  var model = Model { order, sources: [] }
  for source, keys in world {
    rows = List.filled_by(keys.size, id => Row { key: keys[id], source, id })
    model.sources.push(rows.sorted_by(row => model.rank(row)))
  }

  model
}

fn Model.rank(self, row: Row) -> (Int, Int, Int) {
  (if @order == :ascending { row.key } else { -row.key }, row.source, row.id)
}

fn Model.merged(self) -> List<Row> { @sources.flat_map(rows => rows).sorted_by(row => @rank(row)) }

fn Model.start(self, remembers: Bool = false) -> Cursor<Int> {
  Cursor.start(["0", "1", "2", "3"][..@sources.size], @order, remembers)
}

// Resumes by key and id, as a database would. Unless the source knows its end, it only reports that
// once a fetch comes up short.
fn Model.fetch(self, need: Need<Int>, amount: Size, knows_end: Bool = true) -> Batch<Int, Row> {
  source = number(need.source)
  rest = @sources[source].filter(row => {
    after = need.after else return true
    @rank(row) > @rank(Row { key: after.key, source, id: number(after.id) })
  })

  entries = entries_of(rest.first_items(amount))
  need.answer(entries, if knows_end { rest.size > amount } else { rest.size >= amount })
}

fn entries_of(rows: [Row]) -> List<Entry<Int, Row>> {
  rows.map(row => Entry { key: row.key, id: "{row.id}", value: row })
}

fn number(text: Str) -> Int { text.to_int() else panic("the model only writes numbers") }

// How a caller might go about reading a feed.
data Habits {
  remembers: Bool,
  shows_partial_pages: Bool,
  keeps_batches: Bool,
  fetches_one_source: Bool,
  knows_end: Bool,
  fixed_amount: Small?,
}

// Resumes by offset, as README.md says to.
fn Model.fetch_by_offset(self, need: Need<Int>, habits: Habits) -> Batch<Int, Row> {
  rows = @sources[number(need.source)]
  rest = rows[min(need.checked_offset(), rows.size)..]
  amount = Need { ..need, amount: habits.fixed_amount else need.amount }.checked_amount()
  entries = entries_of(rest.first_items(amount))
  has_more = if habits.knows_end { rest.size > amount } else { rest.size >= amount }
  need.checked_answer(entries, has_more)
}

fn Model.rows_since(self, need: Need<Int>) -> List<Row> {
  @sources[number(need.source)].filter(row => {
    since = need.after?.key else return true
    if @order == :ascending { row.key >= since } else { row.key <= since }
  })
}

// Resumes by key alone, and asks for more after each answer that was refused as too short.
fn Model.fetch_since(self, need: Need<Int>, habits: Habits, retries: Size) -> Batch<Int, Row> {
  rest = @rows_since(need)
  limit = (habits.fixed_amount else need.amount) + 4 * retries
  rows = rest.first_items(limit)
  has_more = if habits.knows_end { rest.size > limit } else { rest.size >= limit }
  need.inclusive_answer(entries_of(rows), has_more) catch NoProgress(error) {
    // Only a row that follows the position's own is known to be new.
    expect has_more and rows.all(row => row.key == need.after?.key)
    expect rows[..limit - 1].all(row => "{row.id}" != need.after?.id)
    fail error
  }
}

type Way = by_key_and_id | by_offset | inclusive

test "the pages join into the full merge" (
  world: World,
  order: Order,
  size: Small,
  habits: Habits,
  ways: [Way; 4],
) {
  model = Model.of(world, order)
  expected = model.merged()
  var cursor = model.start(habits.remembers)
  var batches = List<Batch<Int, Row>>(), shown = List<Row>(), retries = [0; 4]
  for _ in 0..500 {
    match cursor.next_page(batches, size) {
      :last(page) => {
        expect page.items.size <= size and shown + page.items == expected
        return
      }
      :full(page) => {
        expect page.items.size == size
        shown += page.items
        cursor = page.cursor
        retries = [0; 4]
        batches.retain(batch => habits.keeps_batches and not cursor.has_passed(batch))
      }
      :partial(page, needs) => {
        expect page.items.size < size and expected[shown.size..][..page.items.size] == page.items

        // A source that's asked for first isn't fetched in vain if its key is remembered.
        first = number(needs[0].source)
        if page.cursor.marks[first].next is :key(_) {
          expect expected[shown.size + page.items.size].source == first
        }

        if habits.shows_partial_pages {
          shown += page.items
          cursor = page.cursor
        }

        for need in needs.first_items(if habits.fetches_one_source { 1 } else { needs.size }) {
          source = number(need.source)
          way = ways[source]
          batch = match way {
            :by_key_and_id =>
              model.fetch(need, habits.fixed_amount else need.amount, habits.knows_end)
            :by_offset => model.fetch_by_offset(need, habits)
            :inclusive => model.fetch_since(need, habits, retries[source]) catch NoProgress(_) {
              retries[source] += 1
              continue
            }
          }

          // Of two empty answers to one need, the later in the list says whether there's more.
          batches.insert(if way == :inclusive { batches.size } else { 0 }, batch)
        }
      }
    }
  }

  panic("the feed never ended")
}

// The sources never send more than `limit` rows, however often they're asked.
test "an inclusive feed ends, or is refused where equal keys fill a source's limit" (
  world: World,
  order: Order,
  size: Small,
  limit: Small,
  remembers: Bool,
) {
  model = Model.of(world, order)
  var cursor = model.start(remembers), batches = List<Batch<Int, Row>>(), shown = List<Row>()

  // Each round shows a row, fetches one or ends a source.
  for _ in 0..=2 * model.merged().size + world.size {
    match cursor.next_page(batches, size) {
      :last(page) => {
        expect shown + page.items == model.merged()
        return
      }
      :full(page) => {
        shown += page.items
        cursor = page.cursor
      }
      :partial(_, needs) => {
        need = needs[0]
        rest = model.rows_since(need)
        batch = need.inclusive_answer(
          entries_of(rest.first_items(limit)),
          rest.size > limit,
        ) catch NoProgress(_) {
          expect rest.size > limit
          expect rest[..limit].all(row => row.key == need.after?.key)
          expect rest[limit - 1].id <= number(need.after?.id else "")
          return
        }

        batches.push(batch)
      }
    }
  }

  panic("the feed never ended")
}

// The first few rows of each source, or none of them.
fn Model.first_batches(self, amounts: [Int]) -> List<Batch<Int, Row>> {
  List.filled_by(@sources.size, source => {
    need = Need<Int> { source: "{source}", order: @order, after: none, amount: 1 }
    @fetch(need, amounts[source], knows_end: false)
  })
}

type Amount = Int where 0 <= it <= 4

// The worst case for what's on hand is that the unfetched rows of a source come as early as they
// can. This returns how many rows on hand would then go before the first of them.
fn Model.rows_safe_from(self, batches: [Batch<Int, Row>], source: Size) -> Int {
  last = batches[source].entries.last() else return 0
  earliest = Row { ..last.value, id: Int.max_value() }
  batches.sum(batch => batch.entries.count(entry => @rank(entry.value) < @rank(earliest)))
}

test "a page has all that's certain, and asks for just what could fill the rest" (
  world: World,
  order: Order,
  size: Small,
  amounts: [Amount; 4],
) {
  model = Model.of(world, order)
  var batches = model.first_batches(amounts.map(amount => Int(amount)))
  var certain = min(size, batches.sum(batch => batch.entries.size)), wanted = Map<Text, Int>()
  for source, batch in batches {
    safe = model.rows_safe_from(batches, source)
    if batch.has_more and safe < size {
      certain = min(certain, safe)
      wanted[batch.source] = size - safe
    }
  }

  outcome = model.start().next_page(batches, size)
  expect page_of(outcome).items == model.merged()[..certain]
  needs = needs_of(outcome)
  expect Map.of(needs, need => (need.source, Int(need.amount))) == wanted
  expect needs.size == wanted.size and needs.map(need => -need.amount).is_sorted()

  // One round of fetching is enough.
  for need in needs {
    batches.push(model.fetch(need, need.amount, knows_end: false))
  }

  completed = model.start().next_page(batches, size)
  expect completed is not :partial(_, _)
  expect page_of(completed).items == model.merged().first_items(size)
}

// The feed as it would be if only this source had more than its first `counts` rows, and if those
// others came as early as they could. Their ids start at 100.
fn Model.with_early_rows(self, counts: [Int], source: Size, how_many: Size) -> Model {
  var sources = List.filled_by(@sources.size, at => copy @sources[at][..counts[at]])
  key = sources[source].last()?.key else if @order == :ascending { -1 } else { 4 }
  sources[source] += List.filled_by(how_many, i => Row { key, source, id: 100 + i })
  Model { order: @order, sources }
}

// This asks what could really happen, and not what the rule for needs says.
test "all that's asked for could be used, and what's held back could be overtaken" (
  world: World,
  order: Order,
  size: Small,
  earlier_size: Small,
  amounts: [Amount; 4],
) {
  model = Model.of(world, order)
  batches = model.first_batches(amounts.map(amount => Int(amount)))
  counts = batches.map(batch => Int(batch.entries.size))
  earlier = page_of(model.start().next_page(batches, earlier_size))
  outcome = earlier.cursor.next_page(batches, size)
  needs = needs_of(outcome)
  for source, batch in batches {
    need = needs.first_where(each => each.source == batch.source)
    if not batch.has_more {
      expect need is none
      continue
    }

    merged = model.with_early_rows(counts, source, size).merged()
    page = merged[earlier.items.size..].first_items(size)
    expect page.count(row => row.id >= 100) == (need?.amount else 0)
    if needs.first()?.source == batch.source { expect page[page_of(outcome).items.size].id == 100 }
  }
}

type Change = insert(source: Amount, key: Key) | delete(source: Amount, at: Amount)

// Whether a new row comes after all of its source that's shown or on hand. Nothing does while a
// batch says that the source has ended.
fn Model.is_ahead(self, added: Row, shown: [Row], batches: [Batch<Int, Row>]) -> Bool {
  own = batches.filter(batch => number(batch.source) == added.source)
  known = shown.filter(row => row.source == added.source)
    + own.flat_map(batch => batch.entries.map(entry => entry.value))

  own.all(batch => batch.has_more) and known.all(row => @rank(row) < @rank(added))
}

test "while sources change, no row is repeated and no row that stays is skipped" (
  world: World,
  order: Order,
  size: Small,
  changes: List<Change>,
  keeps_batches: Bool,
) {
  var model = Model.of(world, order)
  var lasting = model.merged(), cursor = model.start(), shown = List<Row>()
  var batches = List<Batch<Int, Row>>(), added_ahead = List<Row>()
  for step in 0..500 {
    if cursor.next_page(batches, size) is :partial(_, needs) {
      batches += needs.map(need => model.fetch(need, need.amount))
    }

    outcome = cursor.next_page(batches, size)
    shown += page_of(outcome).items
    cursor = page_of(outcome).cursor
    batches.retain(batch => keeps_batches and not cursor.has_passed(batch))
    if outcome is :last(_) {
      expect Set.of(shown).size == shown.size
      expect shown.filter(row => lasting.has(row)) == lasting
      expect added_ahead.all(row => shown.has(row))
      return
    }

    match changes.get(step) else continue {
      :insert(source, key) => if source < model.sources.size {
        added = Row { key, source, id: 100 + step }
        if model.is_ahead(added, shown, batches) { added_ahead.push(added) }
        rows = model.sources[source] + [added]
        model.sources[source] = rows.sorted_by(row => model.rank(row))
      }
      :delete(source, at) => if source < model.sources.size and at < model.sources[source].size {
        deleted = model.sources[source].remove(at)
        lasting.retain(row => row != deleted)
        added_ahead.retain(row => row != deleted)
      }
    }
  }

  panic("the feed never ended")
}

// When a row is in its source. The time is the number of fetches so far. An edited row keeps its
// id, but with a new key it's another Row, just as if one had been deleted and one added.
type Time = Int where 1 <= it <= 9
type Life = stays | added(Time) | deleted(Time) | between(Time, Time) | edited(Time, Key)
type Lives = [[Life; 8]; 4]

fn Model.at(self, time: Int, lives: Lives) -> Model {
  sources = @sources.map(rows => {
    rows.filter_map(row => row.at(time, lives)).sorted_by(row => @rank(row))
  })

  Model { order: @order, sources }
}

fn Row.at(self, time: Int, lives: Lives) -> Row? {
  match lives[@source][@id] {
    :added(from) if time < from => none
    :deleted(to) if to <= time => none
    :between(from, to) if not (from <= time < to) => none
    :edited(from, key) if from <= time => Row { ..self, key }
    else => self
  }
}

// Whether the item at a need's position has gone, or is at another offset.
fn Model.has_shifted(self, need: Need<Int>) -> Bool {
  after = need.after else return false
  source = number(need.source)
  @sources[source].get(after.offset - 1) != Row { key: after.key, source, id: number(after.id) }
}

// Whether the item at a need's position has gone, and others with its key are still there.
fn Model.has_only_ties(self, need: Need<Int>) -> Bool {
  after = need.after else return false
  tied = @sources[number(need.source)].filter(row => row.key == after.key)
  tied.size > 0 and tied.all(row => row.id != number(after.id))
}

// Reads a feed whose sources change between any two fetches, until it ends or is rightly refused.
fn expect_no_skip_or_repeat(
  world: World,
  lives: Lives,
  order: Order,
  size: Small,
  habits: Habits,
  way: Way,
) {
  model = Model.of(world, order)
  var cursor = model.start(habits.remembers)
  var batches = List<Batch<Int, Row>>(), shown = List<Row>(), time = 0, retries = [0; 4]

  // A row is owed if it was there at the start or has been fetched, until it's deleted.
  var owed = model.at(0, lives).merged()
  for _ in 0..500 {
    outcome = cursor.next_page(batches, size)
    if outcome is not :partial(_, _) or habits.shows_partial_pages {
      shown += page_of(outcome).items
      cursor = page_of(outcome).cursor
    }

    // This is checked on every page, since a later refusal wouldn't make up for a skip.
    expect Set.of(shown).size == shown.size
    expect owed.all(row => {
      shown.has(row) or shown.all(other => {
        other.source != row.source or model.rank(other) < model.rank(row)
      })
    })

    match outcome {
      :last(_) => {
        expect owed.all(row => shown.has(row))
        lasting = model.merged().filter(row => lives[row.source][row.id] == :stays)
        expect shown.filter(row => lasting.has(row)) == lasting
        return
      }
      :full(_) => {
        retries = [0; 4]
        batches.retain(batch => habits.keeps_batches and not cursor.has_passed(batch))
      }
      :partial(_, needs) => for need in needs.first_items(
        if habits.fetches_one_source { 1 } else { needs.size }
      ) {
        (now, source) = (model.at(time, lives), number(need.source))
        time += 1
        batch = match way {
          :by_key_and_id => now.fetch(need, habits.fixed_amount else need.amount, habits.knows_end)
          :by_offset => now.fetch_by_offset(need, habits) catch SourceShifted(_) {
            expect now.has_shifted(need)
            return
          }
          :inclusive => now.fetch_since(need, habits, retries[source]) catch error {
            match error {
              NoProgress(_) => retries[source] += 1
              AmbiguousRepeats(_) => {
                expect now.has_only_ties(need)
                return
              }
              else => fail error
            }

            continue
          }
        }

        expect way != :by_offset or not now.has_shifted(need)
        owed += batch.entries.map(entry => entry.value)
        owed.retain(row => now.sources[row.source].has(row))
        batches.push(batch)
      }
    }
  }

  panic("the feed never ended")
}

test "by key and id, no row is repeated or skipped, and nothing is refused" (
  world: World,
  lives: Lives,
  order: Order,
  size: Small,
  habits: Habits,
) {
  expect_no_skip_or_repeat(world, lives, order, size, habits, :by_key_and_id)
}

test "by offset, no row is repeated or skipped, and only a source that has shifted is refused" (
  world: World,
  lives: Lives,
  order: Order,
  size: Small,
  habits: Habits,
) {
  expect_no_skip_or_repeat(world, lives, order, size, habits, :by_offset)
}

test "by key alone, no row is repeated or skipped, and only ties with a deleted row are ambiguous" (
  world: World,
  lives: Lives,
  order: Order,
  size: Small,
  habits: Habits,
) {
  expect_no_skip_or_repeat(world, lives, order, size, habits, :inclusive)
}

// What a reader knows of one source, by the rules for a feed that remembers. `waiting` is what has
// been fetched and not shown, and `has_more` is what the latest batch on hand says.
data Knowledge {
  last_shown: Row? = none,
  remembered: Next<Int> = :unknown,
  waiting: List<Row> = [],
  has_more: Bool? = none,
}

fn Knowledge.has_ended(self) -> Bool {
  if @has_more is some(has_more) { not has_more } else { @remembered == :end }
}

fn Knowledge.next(self) -> Next<Int> {
  if @waiting.first() is some(row) { return :key(row.key) }
  if @has_ended() { :end } else if @remembered == :end { :unknown } else { @remembered }
}

// The rank at which a source's unfetched rows could first appear.
fn Model.first_unfetched(self, source: Int, known: Knowledge) -> (Int, Int, Int) {
  key = if known.waiting.is_empty() and known.remembered is :key(remembered) {
    remembered
  } else {
    known.waiting.last()?.key else known.last_shown?.key else return (Int.min_value(), source, 0)
  }

  @rank(Row { key, source, id: Int.max_value() })
}

// Returns the page's rows, and each need's source and amount.
fn Model.foresee(self, knowledge: [Knowledge], size: Small) -> (List<Row>, List<(Int, Int)>) {
  waiting = knowledge.flat_map(known => known.waiting).sorted_by(row => @rank(row))
  var needs = List<(Int, Int)>(), certain = Int(size)
  for source, known in knowledge {
    ahead = waiting.count(row => @rank(row) < @first_unfetched(source, known))
    if known.has_ended() or ahead >= size { continue }
    needs.push((source, size - ahead))
    certain = min(certain, ahead)
  }

  needs.sort_by(((source, _)) => @first_unfetched(source, knowledge[source]))
  (copy waiting.first_items(certain), needs)
}

// What the caller does at one step. A source gives `amount` rows, whatever it's asked for.
data Step { need: Amount, amount: Amount, knows_end: Bool, shows_partial: Bool, forgets: Amount? }

test "a feed that remembers follows the rules, and loses no row, whatever is added or deleted" (
  world: World,
  lives: Lives,
  order: Order,
  size: Small,
  steps: List<Step>,
) {
  model = Model.of(world, order)
  start = model.start(remembers: true)
  var cursor = start, knowledge = List.filled(world.size, Knowledge {})
  var batches = List<Batch<Int, Row>>(), shown = List<Row>(), time = 0, is_polling = false
  usual = Step { need: 0, amount: 2, knows_end: true, shows_partial: false, forgets: none }
  for count in 0..steps.size + 500 {
    step = steps.get(count) else usual
    if step.forgets is some(source) and source < world.size {
      cursor = cursor.forget("{source}")
      knowledge[source].remembered = :unknown
    }

    outcome = cursor.next_page(batches, size)
    page = page_of(outcome)
    needs = needs_of(outcome)
    expect (page.items, needs.map(need => (number(need.source), Int(need.amount))))
      == model.foresee(knowledge, size)

    if needs.size > 0 and not step.shows_partial {
      need = needs[step.need % needs.size]
      batch = model.at(time, lives).fetch(need, step.amount, step.knows_end)
      edit known = knowledge[number(need.source)]
      known.waiting += batch.entries.map(entry => entry.value)
      known.has_more = batch.has_more
      batches.push(batch)
      time += 1
      continue
    }

    for row in page.items {
      knowledge[row.source].last_shown = knowledge[row.source].waiting.remove(0)
      knowledge[row.source].remembered = :unknown
    }

    is_last = knowledge.all(known => known.next() == :end)
    expect (outcome is :last(_)) == is_last
    knowledge = knowledge.map(known => {
      Knowledge {
        last_shown: known.last_shown,
        remembered: if is_last { :unknown } else { known.next() },
      }
    })

    cursor = start.resume(page.cursor.token())
    expect cursor.marks.map(mark => mark.next) == knowledge.map(known => known.remembered)
    batches.clear()
    shown += page.items
    expect Set.of(shown).size == shown.size
    if not is_last { continue }

    lasting = model.merged().filter(row => lives[row.source][row.id] == :stays)
    expect shown.filter(row => lasting.has(row)) == lasting

    // Once the changes are over, polling finds each row that isn't behind its source's position.
    if is_polling {
      expect model.at(time, lives).merged().all(row => {
        knowledge[row.source].last_shown is some(last) and model.rank(row) <= model.rank(last)
      })

      return
    }

    time = max(time, 10)
    is_polling = true
  }

  panic("the feed never ended")
}
