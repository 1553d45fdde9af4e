// The bookmark that says how much of each source has been shown.

part of mergepage

// The place in a source just after one of its items. It names that item in three ways, so that each
// source can resume by whichever it understands. The offset counts the items up to and including
// it.
pub data Position<K: Owned> { offset: Size, key: K, id: Text }

// What directly followed a source's position when it was last fetched.
pub type Next<K: Owned> = unknown | key(K) | end

// The position is none until one of the source's items has been shown.
pub data Mark<K: Owned> { source: Text, position: Position<K>?, next: Next<K> = :unknown }

// The marks are in the order that ranks equal keys from different sources.
pub type Cursor<K: Owned> {
  pub readonly order: Order,
  pub readonly marks: List<Mark<K>>,
  pub readonly remembers: Bool,
}
  claim every j in 0..@marks.size {
    every i in 0..j { @marks[i].source != @marks[j].source }
  }

  claim @remembers or every mark in @marks { mark.next is :unknown }

Cursor is Equal

pub data DuplicateSource { source: Text }

DuplicateSource is Shown {
  fn text(self) -> Text { "the source {@source} is listed twice" }
}

// Returns the cursor for the first page. Among equal keys, a source that's listed earlier comes
// first. A feed that remembers where each source goes on fetches less, but added items can come
// late.
pub fn Cursor.start(sources: [Str], order: Order, remembers: Bool = false) -> Cursor<K>
    fails DuplicateSource {
  claim succeeds == every j in 0..sources.size {
    every i in 0..j { sources[i] != sources[j] }
  }

  claim if succeeds { result.order == order and result.marks.size == sources.size }
  claim if succeeds { result.remembers == remembers }
  claim if succeeds {
    every at, mark in result.marks {
      mark.source == sources[at] and mark.position is none and mark.next is :unknown
    }
  }

  var marks = List<Mark<K>>()
  for source in sources {
    if marks.any(mark => mark.source == source) { fail DuplicateSource { source } }
    marks.push(Mark { source, position: none })
  }

  Cursor { order, marks, remembers }
}

// Returns this cursor with nothing remembered of a source that has changed. Its position stays, and
// later pages remember again. Drop that source's batches too, if you've kept any.
pub fn Cursor.forget<K: Owned + Copy>(self, source: Str) -> Cursor<K> fails PageError {
  claim succeeds == any mark in @marks { mark.source == source }
  claim if succeeds { has_same_positions(result, self) }
  claim if succeeds {
    every at, mark in result.marks {
      if mark.source == source { mark.next is :unknown } else { identical(mark, @marks[at]) }
    }
  }

  at = @marks.find_where(mark => mark.source == source) else fail :unknown_source(source)
  var marks = @marks
  marks[at].next = :unknown
  Cursor { ..self, marks }
}

// Returns this cursor with nothing remembered of any source.
pub fn Cursor.forget_all<K: Owned + Copy>(self) -> Cursor<K> {
  claim has_same_positions(result, self)
  claim every mark in result.marks { mark.next is :unknown }

  Cursor { ..self, marks: @marks.map(mark => Mark { ..mark, next: :unknown }) }
}

// How many of a source's items lie behind a position.
fn offset_of<K: Owned>(position: Position<K>?) -> Size { position?.offset else 0 }
