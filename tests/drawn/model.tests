// The sources that the drawn tests read, how they change, and the plain sort that pages are
// compared with.

import mergepage { Batch, Cursor, Entry, Need, Order }

// With so few keys, most are equal to another.
pub type Key = Int where 0 <= it <= 3
pub type Keys = List<Key> where it.size <= 8
pub type World = List<Keys> where it.size <= 4
pub type Small = Int where 1 <= it <= 6
pub type Amount = Int where 0 <= it <= 4

pub data Row { key: Int, source: Int, id: Int }

// Each source holds its rows by rank, which is the order that the spec asks for.
pub data Model { order: Order, sources: List<List<Row>> }

pub fn Model.of(world: [Keys], order: Order) -> Model {
  var model = Model { order, sources: [] }
  for source, keys in world {
    rows = List.filled_by(keys.size, id => Row { key: keys[id], source, id })
    model.sources.push(rows.sorted_by(row => model.rank(row)))
  }

  model
}

pub fn Model.rank(self, row: Row) -> (Int, Int, Int) {
  (if @order == :ascending { row.key } else { -row.key }, row.source, row.id)
}

pub fn Model.merged(self) -> List<Row> {
  @sources.flat_map(rows => rows).sorted_by(row => @rank(row))
}

pub fn Model.start(self, remembers: Bool = false) -> Cursor<Int> {
  Cursor.start(["0", "1", "2", "3"][..@sources.size], @order, remembers)
}

// Resumes by key and id, as a database would. Unless the source knows its end, it only reports that
// once a fetch comes up short.
pub fn Model.fetch(self, need: Need<Int>, amount: Size, knows_end: Bool = true) -> Batch<Int, Row> {
  source = number(need.source)
  rest = @sources[source].filter(row => {
    after = need.after else return true
    @rank(row) > @rank(Row { key: after.key, source, id: number(after.id) })
  })

  entries = entries_of(rest.first_items(amount))
  need.answer(entries, if knows_end { rest.size > amount } else { rest.size >= amount })
}

pub fn entries_of(rows: [Row]) -> List<Entry<Int, Row>> {
  rows.map(row => Entry { key: row.key, id: "{row.id}", value: row })
}

pub fn number(text: Str) -> Int { text.to_int() else panic("the model only writes numbers") }

pub fn Model.rows_since(self, need: Need<Int>) -> List<Row> {
  @sources[number(need.source)].filter(row => {
    since = need.after?.key else return true
    if @order == :ascending { row.key >= since } else { row.key <= since }
  })
}

// When a row is in its source. The time is the number of fetches so far. An edited row keeps its
// id, but with a new key it's another Row, just as if one had been deleted and one added.
pub type Time = Int where 1 <= it <= 9
pub type Life = stays | added(Time) | deleted(Time) | between(Time, Time) | edited(Time, Key)
pub type Lives = [[Life; 8]; 4]

pub fn Model.at(self, time: Int, lives: Lives) -> Model {
  sources = @sources.map(rows => {
    rows.filter_map(row => row.at(time, lives)).sorted_by(row => @rank(row))
  })

  Model { order: @order, sources }
}

fn Row.at(self, time: Int, lives: Lives) -> Row? {
  match lives[@source][@id] {
    :added(from) if time < from => none
    :deleted(to) if to <= time => none
    :between(from, to) if not (from <= time < to) => none
    :edited(from, key) if from <= time => Row { ..self, key }
    else => self
  }
}
