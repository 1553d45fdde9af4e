// Reads large feeds to their ends, and checks every item. The first would be thousands of times
// slower if a page's cost grew with the number of items on hand.

import mergepage { Batch, Cursor, Entry, Need, PageSize }

data WrongItem { expected: Int }
data TooManyFetches { fetch_count: Int }

// Every feed's items are numbered in merged order. `expected` is the number of the next one.
fn check_items(items: [Int], edit expected: Int) {
  for item in items {
    if item != expected { fail WrongItem { expected } }
    expected += 1
  }
}

// Every batch is on hand from the start. Each key is shared by three items of every source.
fn read_feed(source_count: Size, batch_count: Size, batch_size: Size, page_size: PageSize) {
  names = List.filled_by(source_count, source => "source {source}")
  var batches = List<Batch<Int, Int>>()
  for source, name in names {
    var after: mergepage.Position<Int>? = none
    for number in 0..batch_count {
      entries = List.filled_by(batch_size, i => {
        at = number * batch_size + i
        Entry { key: at / 3, value: (at / 3 * source_count + source) * 3 + at % 3 }
      })

      end = (number + 1) * batch_size
      batches.push(Batch.new(name, :ascending, after, entries, number + 1 < batch_count))
      after = mergepage.Position { offset: end, key: (end - 1) / 3, id: "" }
    }
  }

  began = Clock.monotonic()
  var cursor = Cursor<Int>.start(names.map(name => name[..]), :ascending), expected = 0
  loop {
    (page, is_last) = match cursor.next_page(batches, page_size) {
      :full(page) => (page, false)
      :last(page) => (page, true)
      :partial(_, _) => fail WrongItem { expected }
    }

    check_items(page.items, edit expected)
    if is_last { break }
    cursor = page.cursor
  }

  if expected != source_count * batch_count * batch_size { fail WrongItem { expected } }
  Console.print(
    "{source_count} sources, {expected} items, pages of {page_size}: {Clock.monotonic() - began}"
  )
}

type Way = checked | inclusive

// Answers for a source whose items are their own offsets. Each key is shared by `run` items.
fn fetch(need: Need<Int>, way: Way, run: PageSize) -> Batch<Int, Int> {
  (from, amount) = match way {
    :checked => (Int(need.checked_offset()), Int(need.checked_amount()))
    :inclusive => ((need.after?.key else 0) * run, run + need.amount)
  }

  entries = List.filled_by(amount, i => {
    Entry { key: (from + i) / run, id: "{from + i}", value: from + i }
  })

  match way {
    :checked => need.checked_answer(entries, true)
    :inclusive => need.inclusive_answer(entries, true)
  }
}

// One source is fetched again for every page.
fn read_one_source(way: Way, item_count: Size, run: PageSize, page_size: PageSize) {
  began = Clock.monotonic()
  var cursor = Cursor<Int>.start(["a"], :ascending), expected = 0
  while expected < item_count {
    :partial(_, needs) = cursor.next_page(List<Batch<Int, Int>>(), page_size)
      else fail WrongItem { expected }
    :full(page) = cursor.next_page([fetch(needs[0], way, run)], page_size)
      else fail WrongItem { expected }
    check_items(page.items, edit expected)
    cursor = page.cursor
  }

  Console.print(
    "The {way.name} way, {expected} items in runs of {run}, pages of {page_size}: {Clock.monotonic() - began}"
  )
}

// As a web handler would, this keeps only a token and answers only first needs. The sources hold
// one run of the items each, so a page has to fetch only the one or two that it shows.
fn read_remembering(source_count: Size, run: PageSize, page_size: PageSize) {
  began = Clock.monotonic()
  names = List.filled_by(source_count, source => "{source}")
  start = Cursor<Int>.start(names.map(name => name[..]), :ascending, remembers: true)
  var cursor = start, batches = List<Batch<Int, Int>>(), expected = 0, fetch_count = 0
  while expected < source_count * run {
    match cursor.next_page(batches, page_size) {
      :partial(_, needs) => {
        need = needs[0]
        first = (need.source.to_int() else panic("the names are numbers")) * run + need.offset()
        left = run - need.offset()
        entries =
          List.filled_by(min(need.amount, left), i => Entry { key: first + i, value: first + i })
        batches.push(need.answer(entries, has_more: left > need.amount))
        fetch_count += 1
      }
      :full(page) | :last(page) => {
        check_items(page.items, edit expected)
        cursor = start.resume(page.cursor.token())
        batches.clear()
      }
    }
  }

  if fetch_count > 2 * source_count + expected / page_size { fail TooManyFetches { fetch_count } }
  Console.print(
    "Remembering {source_count} sources, {expected} items, pages of {page_size}: {Clock.monotonic() - began}"
  )
}

fn main() {
  read_feed(source_count: 3, batch_count: 1, batch_size: 300_000, page_size: 20)
  read_feed(source_count: 3, batch_count: 1000, batch_size: 300, page_size: 1_000_000)
  read_feed(source_count: 1000, batch_count: 1, batch_size: 30, page_size: 1000)
  read_one_source(:checked, item_count: 3_000_000, run: 3, page_size: 20)
  read_one_source(:checked, item_count: 3_000_000, run: 3, page_size: 1_000_000)
  read_one_source(:inclusive, item_count: 3_000_000, run: 3, page_size: 20)
  read_one_source(:inclusive, item_count: 3_000_000, run: 1_500_000, page_size: 1_000_000)
  read_remembering(source_count: 5, run: 200_003, page_size: 20)
  read_remembering(source_count: 3, run: 1_000_003, page_size: 1_000_000)
  read_remembering(source_count: 300, run: 103, page_size: 100)
}
