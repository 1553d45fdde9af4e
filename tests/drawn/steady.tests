// Reads whole feeds of drawn sources that don't change, and compares them with a plain sort.

import mergepage { Batch, NoProgress, Order }
import ./model { Model, Row, Small, World, entries_of, number }
import ./reader { Habits, Reader, Way }

test "the pages join into the full merge" (
  world: World,
  order: Order,
  size: Small,
  habits: Habits,
  ways: [Way; 4],
) {
  model = Model.of(world, order)
  expected = model.merged()
  var reader = Reader.new(model, size, habits)
  for _ in 0..500 {
    to_come = expected[reader.shown.size..]
    match reader.next_page() {
      :last(page) => {
        expect page.items.size <= size and reader.shown == expected
        return
      }
      :full(page) => { expect page.items.size == size }
      :partial(page, needs) => {
        expect page.items.size < size and to_come[..page.items.size] == page.items

        // A source that's asked for first isn't fetched in vain if its key is remembered.
        first = number(needs[0].source)
        if page.cursor.marks[first].next is :key(_) {
          expect to_come[page.items.size].source == first
        }

        for need in habits.needs_to_answer(needs) {
          way = ways[number(need.source)]
          batch = reader.fetch(model, need, way) else continue

          // Of two empty answers to one need, the later in the list says whether there's more.
          reader.batches.insert(if way == :inclusive { reader.batches.size } else { 0 }, batch)
        }
      }
    }
  }

  panic("the feed never ended")
}

// The sources never send more than `limit` rows, however often they're asked.
test "an inclusive feed ends, or is refused where equal keys fill a source's limit" (
  world: World,
  order: Order,
  size: Small,
  limit: Small,
  remembers: Bool,
) {
  model = Model.of(world, order)
  var cursor = model.start(remembers), batches = List<Batch<Int, Row>>(), shown = List<Row>()

  // Each round shows a row, fetches one or ends a source.
  for _ in 0..=2 * model.merged().size + world.size {
    match cursor.next_page(batches, size) {
      :last(page) => {
        expect shown + page.items == model.merged()
        return
      }
      :full(page) => {
        shown += page.items
        cursor = page.cursor
      }
      :partial(_, needs) => {
        need = needs[0]
        rest = model.rows_since(need)
        batch = need.inclusive_answer(
          entries_of(rest.first_items(limit)),
          rest.size > limit,
        ) catch NoProgress(_) {
          expect rest.size > limit
          expect rest[..limit].all(row => row.key == need.after?.key)
          expect rest[limit - 1].id <= number(need.after?.id else "")
          return
        }

        batches.push(batch)
      }
    }
  }

  panic("the feed never ended")
}
