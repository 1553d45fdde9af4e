// Checks single pages and their needs against what could still come from the drawn sources.

import mergepage { Batch, Need, Order }
import ../helpers { needs_of, page_of }
import ./model { Amount, Model, Row, Small, World }

// The first few rows of each source, or none of them.
fn Model.first_batches(self, amounts: [Int]) -> List<Batch<Int, Row>> {
  List.filled_by(@sources.size, source => {
    need = Need<Int> { source: "{source}", order: @order, after: none, amount: 1 }
    @fetch(need, amounts[source], knows_end: false)
  })
}

// The worst case for what's on hand is that the unfetched rows of a source come as early as they
// can. This returns how many rows on hand would then go before the first of them.
fn Model.rows_safe_from(self, batches: [Batch<Int, Row>], source: Size) -> Int {
  last = batches[source].entries.last() else return 0
  earliest = Row { ..last.value, id: Int.max_value() }
  batches.sum(batch => batch.entries.count(entry => @rank(entry.value) < @rank(earliest)))
}

test "a page has all that's certain, and asks for just what could fill the rest" (
  world: World,
  order: Order,
  size: Small,
  amounts: [Amount; 4],
) {
  model = Model.of(world, order)
  var batches = model.first_batches(amounts.map(amount => Int(amount)))
  var certain = min(size, batches.sum(batch => batch.entries.size)), wanted = Map<Text, Int>()
  for source, batch in batches {
    safe = model.rows_safe_from(batches, source)
    if batch.has_more and safe < size {
      certain = min(certain, safe)
      wanted[batch.source] = size - safe
    }
  }

  outcome = model.start().next_page(batches, size)
  expect page_of(outcome).items == model.merged()[..certain]
  needs = needs_of(outcome)
  expect Map.of(needs, need => (need.source, Int(need.amount))) == wanted
  expect needs.size == wanted.size and needs.map(need => -need.amount).is_sorted()

  // One round of fetching is enough.
  for need in needs {
    batches.push(model.fetch(need, need.amount, knows_end: false))
  }

  completed = model.start().next_page(batches, size)
  expect completed is not :partial(_, _)
  expect page_of(completed).items == model.merged().first_items(size)
}

// The feed as it would be if only this source had more than its first `counts` rows, and if those
// others came as early as they could. Their ids start at 100.
fn Model.with_early_rows(self, counts: [Int], source: Size, how_many: Size) -> Model {
  var sources = List.filled_by(@sources.size, at => copy @sources[at][..counts[at]])
  key = sources[source].last()?.key else if @order == :ascending { -1 } else { 4 }
  sources[source] += List.filled_by(how_many, i => Row { key, source, id: 100 + i })
  Model { order: @order, sources }
}

// This asks what could really happen, and not what the rule for needs says.
test "all that's asked for could be used, and what's held back could be overtaken" (
  world: World,
  order: Order,
  size: Small,
  earlier_size: Small,
  amounts: [Amount; 4],
) {
  model = Model.of(world, order)
  batches = model.first_batches(amounts.map(amount => Int(amount)))
  counts = batches.map(batch => Int(batch.entries.size))
  earlier = page_of(model.start().next_page(batches, earlier_size))
  outcome = earlier.cursor.next_page(batches, size)
  needs = needs_of(outcome)
  for source, batch in batches {
    need = needs.first_where(each => each.source == batch.source)
    if not batch.has_more {
      expect need is none
      continue
    }

    merged = model.with_early_rows(counts, source, size).merged()
    page = merged[earlier.items.size..].first_items(size)
    expect page.count(row => row.id >= 100) == (need?.amount else 0)
    if needs.first()?.source == batch.source { expect page[page_of(outcome).items.size].id == 100 }
  }
}
