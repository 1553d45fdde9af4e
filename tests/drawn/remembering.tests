// Compares each step of a feed that remembers with a plain model of what its reader knows.

import mergepage { Batch, Next, Order }
import ../helpers { needs_of, page_of }
import ./model { Amount, Lives, Model, Row, Small, World, number }

// What a reader knows of one source, by the rules for a feed that remembers. `waiting` is what has
// been fetched and not shown, and `has_more` is what the latest batch on hand says.
data Knowledge {
  last_shown: Row? = none,
  remembered: Next<Int> = :unknown,
  waiting: List<Row> = [],
  has_more: Bool? = none,
}

fn Knowledge.has_ended(self) -> Bool {
  if @has_more is some(has_more) { not has_more } else { @remembered == :end }
}

fn Knowledge.next(self) -> Next<Int> {
  if @waiting.first() is some(row) { return :key(row.key) }
  if @has_ended() { :end } else if @remembered == :end { :unknown } else { @remembered }
}

// The rank at which a source's unfetched rows could first appear.
fn Model.first_unfetched(self, source: Int, known: Knowledge) -> (Int, Int, Int) {
  key = if known.waiting.is_empty() and known.remembered is :key(remembered) {
    remembered
  } else {
    known.waiting.last()?.key else known.last_shown?.key else return (Int.min_value(), source, 0)
  }

  @rank(Row { key, source, id: Int.max_value() })
}

// Returns the page's rows, and each need's source and amount.
fn Model.foresee(self, knowledge: [Knowledge], size: Small) -> (List<Row>, List<(Int, Int)>) {
  waiting = knowledge.flat_map(known => known.waiting).sorted_by(row => @rank(row))
  var needs = List<(Int, Int)>(), certain = Int(size)
  for source, known in knowledge {
    ahead = waiting.count(row => @rank(row) < @first_unfetched(source, known))
    if known.has_ended() or ahead >= size { continue }
    needs.push((source, size - ahead))
    certain = min(certain, ahead)
  }

  needs.sort_by(((source, _)) => @first_unfetched(source, knowledge[source]))
  (copy waiting.first_items(certain), needs)
}

// What the caller does at one step. A source gives `amount` rows, whatever it's asked for.
data Step { need: Amount, amount: Amount, knows_end: Bool, shows_partial: Bool, forgets: Amount? }

test "a feed that remembers follows the rules, and loses no row, whatever is added or deleted" (
  world: World,
  lives: Lives,
  order: Order,
  size: Small,
  steps: List<Step>,
) {
  model = Model.of(world, order)
  start = model.start(remembers: true)
  var cursor = start, knowledge = List.filled(world.size, Knowledge {})
  var batches = List<Batch<Int, Row>>(), shown = List<Row>(), time = 0, is_polling = false
  usual = Step { need: 0, amount: 2, knows_end: true, shows_partial: false, forgets: none }
  for count in 0..steps.size + 500 {
    step = steps.get(count) else usual
    if step.forgets is some(source) and source < world.size {
      cursor = cursor.forget("{source}")
      knowledge[source].remembered = :unknown
    }

    outcome = cursor.next_page(batches, size)
    page = page_of(outcome)
    needs = needs_of(outcome)
    expect (page.items, needs.map(need => (number(need.source), Int(need.amount))))
      == model.foresee(knowledge, size)

    if needs.size > 0 and not step.shows_partial {
      need = needs[step.need % needs.size]
      batch = model.at(time, lives).fetch(need, step.amount, step.knows_end)
      edit known = knowledge[number(need.source)]
      known.waiting += batch.entries.map(entry => entry.value)
      known.has_more = batch.has_more
      batches.push(batch)
      time += 1
      continue
    }

    for row in page.items {
      knowledge[row.source].last_shown = knowledge[row.source].waiting.remove(0)
      knowledge[row.source].remembered = :unknown
    }

    is_last = knowledge.all(known => known.next() == :end)
    expect (outcome is :last(_)) == is_last
    knowledge = knowledge.map(known => {
      Knowledge {
        last_shown: known.last_shown,
        remembered: if is_last { :unknown } else { known.next() },
      }
    })

    cursor = start.resume(page.cursor.token())
    expect cursor.marks.map(mark => mark.next) == knowledge.map(known => known.remembered)
    batches.clear()
    shown += page.items
    expect Set.of(shown).size == shown.size
    if not is_last { continue }

    lasting = model.merged().filter(row => lives[row.source][row.id] == :stays)
    expect shown.filter(row => lasting.has(row)) == lasting

    // Once the changes are over, polling finds each row that isn't behind its source's position.
    if is_polling {
      expect model.at(time, lives).merged().all(row => {
        knowledge[row.source].last_shown is some(last) and model.rank(row) <= model.rank(last)
      })

      return
    }

    time = max(time, 10)
    is_polling = true
  }

  panic("the feed never ended")
}
