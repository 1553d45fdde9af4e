fn keyed(keys: [Int]) -> List<Entry<Int, Int>> { keys.map(key => Entry { key, value: key }) }

test "a new cursor has no position in any source" {
  cursor = Cursor<Int>.start(["b", "a"], :ascending)
  expect cursor.marks.map(mark => mark.source) == ["b", "a"]
  expect cursor.marks.all(mark => mark.position is none)
}

expect Cursor<Int>.start(["a", "b", "a"], :ascending) fails DuplicateSource { source: "a" }

test "a batch has to be sorted, and may have equal keys" {
  expect Batch.new("a", :ascending, none, keyed([1, 2, 2]), true) succeeds
  expect Batch.new("a", :descending, none, keyed([2, 2, 1]), true) succeeds
  expect Batch.new("a", :ascending, none, keyed([1, 3, 2]), true) fails :out_of_order("a", 2)
  expect Batch.new("a", :descending, none, keyed([1, 2]), true) fails :out_of_order("a", 1)
}

test "a batch can't go back before the position that it follows" {
  after = Position { offset: 1, key: 5, id: "" }
  expect Batch.new("a", :ascending, after, keyed([5, 6]), true) succeeds
  expect Batch.new("a", :ascending, after, keyed([4, 6]), true) fails :out_of_order("a", 0)
}

test "a batch can't repeat the item that it follows" {
  after = Position { offset: 2, key: 5, id: "y" }
  entries = ["x", "y", "z"].map(id => Entry { key: 5, id, value: 0 })
  expect Batch.new("a", :ascending, after, entries, true) fails :already_seen("a", 1)
}

test "a NaN is out of order" {
  entries = [1.0, 0.0 / 0.0, 0.5].map(key => Entry { key, value: 0 })
  expect Batch.new("a", :ascending, none, entries, true) fails :out_of_order("a", 1)
}

test "a forged offset can't overflow" {
  after = Position { offset: max_offset - 1, key: 0, id: "" }
  expect Batch.new("a", :ascending, after, keyed([1]), true) succeeds
  expect Batch.new("a", :ascending, after, keyed([1, 2]), true) fails :offset_too_large("a")
}
