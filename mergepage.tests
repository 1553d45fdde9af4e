fn keyed(keys: [Int]) -> List<Entry<Int, Int>> { keys.map(key => Entry { key, value: key }) }

test "a new cursor has no position in any source" {
  cursor = Cursor<Int>.start(["b", "a"], :ascending)
  expect cursor.marks.map(mark => mark.source) == ["b", "a"]
  expect cursor.marks.all(mark => mark.position is none)
}

expect Cursor<Int>.start(["a", "b", "a"], :ascending) fails DuplicateSource { source: "a" }

test "a batch has to be sorted, and may have equal keys" {
  expect Batch.new("a", :ascending, none, keyed([1, 2, 2]), true) succeeds
  expect Batch.new("a", :descending, none, keyed([2, 2, 1]), true) succeeds
  expect Batch.new("a", :ascending, none, keyed([1, 3, 2]), true) fails :out_of_order("a", 2)
  expect Batch.new("a", :descending, none, keyed([1, 2]), true) fails :out_of_order("a", 1)
}

test "a batch can't go back before the position that it follows" {
  after = Position { offset: 1, key: 5, id: "" }
  expect Batch.new("a", :ascending, after, keyed([5, 6]), true) succeeds
  expect Batch.new("a", :ascending, after, keyed([4, 6]), true) fails :out_of_order("a", 0)
}

test "a batch can't repeat the item that it follows" {
  after = Position { offset: 2, key: 5, id: "y" }
  entries = ["x", "y", "z"].map(id => Entry { key: 5, id, value: 0 })
  expect Batch.new("a", :ascending, after, entries, true) fails :already_seen("a", 1)
}

// An id only has to be unique among equal keys, as a row's number within its hour is.
test "a batch can reuse the id that it follows, under another key" {
  after = Position { offset: 1, key: 5, id: "x" }
  expect Batch.new("a", :ascending, after, [Entry { key: 6, id: "x", value: 0 }], true) succeeds
  expect Batch.new("a", :descending, after, [Entry { key: 4, id: "x", value: 0 }], true) succeeds
}

test "an answer to a need is checked as any batch is" {
  after = Position { offset: 1, key: 5, id: "x" }
  need = Need { source: "a", order: :ascending, after, amount: 2 }
  expect need.answer(keyed([5, 6]), true) succeeds
  expect need.answer(keyed([7, 6]), true) fails :out_of_order("a", 1)
  expect need.answer(keyed([4, 6]), true) fails :out_of_order("a", 0)
  expect need.answer([Entry { key: 5, id: "x", value: 0 }], true) fails :already_seen("a", 0)
}

test "a NaN is out of order" {
  entries = [1.0, 0.0 / 0.0, 0.5].map(key => Entry { key, value: 0 })
  expect Batch.new("a", :ascending, none, entries, true) fails :out_of_order("a", 1)
}

test "a forged offset can't overflow" {
  after = Position { offset: max_offset - 1, key: 0, id: "" }
  expect Batch.new("a", :ascending, after, keyed([1]), true) succeeds
  expect Batch.new("a", :ascending, after, keyed([1, 2]), true) fails :offset_too_large("a")
}

// A batch from the source 1, 2, 3 and so on, in which each key is its own offset.
fn counting(first: Size, last: Size, has_more: Bool = true) -> Batch<Int, Int> {
  keys = List.filled_by(last - first + 1, i => first + i)
  Batch.new("a", :ascending, counted(first - 1).position, keyed(keys), has_more)
}

fn counted(shown: Size) -> Mark<Int> {
  position = if shown == 0 {
    none
  } else {
    some(Position { offset: shown, key: Int(shown), id: "" })
  }

  Mark { source: "a", position }
}

fn gathered(shown: Size, batches: [Batch<Int, Int>], size: PageSize = 99) -> Text {
  lane = gather(counted(shown), batches, size)
  "{lane.entries.map(entry => entry.key)} {if lane.has_more() { "more" } else { "end" }}"
}

test "a source with no batch may have more" {
  expect gathered(0, []) == "[] more"
  expect gathered(5, [counting(1, 3, false)]) == "[] more"
}

test "a lane leaves out what has been shown" {
  expect gathered(2, [counting(1, 4)]) == "[3, 4] more"
  expect gathered(4, [counting(1, 4, false)]) == "[] end"
}

test "batches join in any order, and may overlap or repeat" {
  expect gathered(0, [counting(3, 4, false), counting(1, 2)]) == "[1, 2, 3, 4] end"
  expect gathered(1, [counting(1, 4), counting(2, 3, false), counting(1, 4)]) == "[2, 3, 4] more"
}

test "an empty batch can end a source" {
  expect gathered(0, [counting(3, 2, false), counting(1, 2)]) == "[1, 2] end"
}

test "of two batches that end together, the one that starts later says whether there's more" {
  expect gathered(0, [counting(1, 3, false), counting(2, 3)]) == "[1, 2, 3] more"
  expect gathered(0, [counting(2, 3), counting(1, 3, false)]) == "[1, 2, 3] more"
  expect gathered(0, [counting(2, 3, false), counting(1, 3)]) == "[1, 2, 3] end"
  expect gathered(3, [counting(4, 3), counting(1, 3, false)]) == "[] more"
}

test "of two batches of the same stretch, the later in the list says whether there's more" {
  expect gathered(0, [counting(1, 2, false), counting(1, 2)]) == "[1, 2] more"
  expect gathered(0, [counting(1, 2), counting(1, 2, false)]) == "[1, 2] end"
}

test "a lane that's cut at the page's size has more" {
  expect gathered(0, [counting(1, 3, false)], 2) == "[1, 2] more"
  expect gathered(0, [counting(1, 3), counting(3, 2, false)], 2) == "[1, 2] more"
  expect gathered(0, [counting(1, 3), counting(4, 5, false)], 2) == "[1, 2] more"
}

test "a gap is refused" {
  expect gathered(0, [counting(2, 3)]) fails :gap("a")
  expect gathered(1, [counting(1, 2), counting(4, 5)]) fails :gap("a")
}

test "a batch from a source that has since changed is refused" {
  changed = Batch.new("a", :ascending, none, keyed([1, 1, 2, 3]), true)
  expect gathered(2, [changed]) fails :conflict("a")
  expect gathered(0, [counting(1, 3), changed]) fails :conflict("a")
}

// A batch in which every key is 7, so that only the ids tell its items apart.
fn tied(after: Position<Int>?, ids: [Str]) -> Batch<Int, Int> {
  Batch.new("a", :ascending, after, ids.map(id => Entry { key: 7, id, value: 0 }), true)
}

test "among equal keys, a batch whose ids disagree is refused" {
  first = tied(none, ["x", "y"])
  after_y = Position { offset: 2, key: 7, id: "y" }
  expect gathered(0, [first, tied(after_y, ["z"])]) == "[7, 7, 7] more"
  expect gathered(0, [first, tied(none, ["w", "y"])]) fails :conflict("a")
  expect gathered(0, [first, tied(Position { ..after_y, id: "w" }, ["z"])]) fails :conflict("a")

  // An item was inserted before the cursor, so y would be shown again.
  mark = Mark { source: "a", position: after_y }
  expect gather(mark, [tied(none, ["w", "x", "y"])], 9) fails :conflict("a")
}

test "batches are compared only as far as the page could go" {
  batches = [tied(none, ["x", "y", "z"]), tied(none, ["x", "y", "w"])]
  expect gathered(0, batches, 2) == "[7, 7] more"
  expect gathered(0, batches, 3) fails :conflict("a")
}
