// Lets proved.stet have every law proved for its types of key.

part of mergepage

// A law is proved for K, with any arguments, once a reachable step applies it with some. So a new
// law needs a step here. Each step has a comment, so that pruning keeps it.
internal proof fn apply_every_law<K: Ordered + Owned + Copy, T: Owned + Copy>(
  sources: [List<Entry<K, T>>],
  cursor: Cursor<K>,
  batches: [Batch<K, T>],
  size: PageSize,
  page: Page<K, T>,
  need: Need<K>,
  others: [Batch<K, T>],
) {
  claim if are_in_step(sources, cursor, batches) { cursor.next_page(batches, size) succeeds }

  // Most of the laws require this.
  if not are_in_step(sources, cursor, batches) { return }

  // The next call is accepted.
  truthful_batches_are_accepted(sources, cursor, batches, size)

  // A feed of no sources starts.
  a_feed_starts_in_step<K, T>([], [], cursor.order)

  // The caller takes a page.
  if follows(sources, cursor, page) { a_page_stays_in_step(sources, cursor, batches, page) }

  // An empty page is joined to itself.
  if follows(sources, page.cursor, page) and page.items.is_empty() {
    pages_join(sources, page.cursor, page, page, page)
  }

  // One page is the whole feed.
  if follows(sources, cursor, page)
      and is_at_end(sources, page.cursor)
      and every mark in cursor.marks { mark.position is none } {
    start_to_end_is_everything(sources, cursor, page)
  }

  // A need gets an empty answer.
  if is_right_need(sources, cursor, batches, size, 0, need) and have_distinct_ids(sources[0]) {
    a_truthful_answer_is_accepted(sources, cursor, batches, size, 0, need, [], true)
  }

  // An empty source gets a checked answer. That law's proof applies the other on checked answers.
  if is_right_need(sources, cursor, batches, size, 0, need) and sources[0].is_empty() {
    a_truthful_checked_answer_is_accepted(sources, cursor, batches, size, 0, need, 1, [], true)
  }

  // An empty source gets an inclusive answer. That law's proof applies the one on following an
  // item.
  if is_right_need(sources, cursor, batches, size, 0, need) and sources[0].is_empty() {
    a_truthful_inclusive_answer_is_accepted(sources, cursor, batches, size, 0, need, 0, 1, [], true)
  }

  // A source has lost all of its items.
  if need.after is some(position) {
    an_inclusive_answer_never_guesses<K, T>([], need, position, 0, 1, [], true)
  }

  // The only need is answered in full. That law's proof applies `answers_stay_in_step`.
  if cursor.next_page(batches, size) returns :partial(_, asked)
      and identical(asked, [need])
      and others.size > batches.size
      and identical(others, batches + others[batches.size..])
      and are_full_answers(sources, cursor, [need], others[batches.size..]) {
    one_round_completes_the_page(
      sources,
      cursor,
      batches,
      size,
      [need],
      others[batches.size..],
      others,
    )
  }

  // The only need is for the first source, whose key is remembered.
  if cursor.next_page(batches, size) returns :partial(shown, asked)
      and identical(shown, page)
      and identical(asked, [need])
      and cursor.marks.first()?.source == need.source
      and has_standing_key(cursor.marks[0], batches) {
    a_remembered_first_need_comes_next(sources, cursor, batches, size, page, [need], 0)
  }

  // The caller forgets a source.
  forgetting_stays_in_step(sources, cursor, batches, need.source)

  // The caller polls sources that have gained nothing.
  if every mark in cursor.marks { mark.next is :unknown } {
    a_poll_starts_in_step(sources, cursor, batches, sources)
  }

  // The first batch is dropped.
  if batches.size > 0 and cursor.has_passed(batches[0]) and identical(others, batches.without(0)) {
    a_passed_batch_can_be_dropped(sources, cursor, cursor, batches, size, 0, others)
  }
}
