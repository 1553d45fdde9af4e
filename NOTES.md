# Notes

## Open questions about the spec
- **What if a source changes between pages?** The spec promises the full merge only over unchanged
  sources. We take "never skipped" to be about the items after the cursor, since one position per
  source can't remember an item that later appears behind it. Such an item isn't shown until the
  reader starts again. One that appears ahead of its own source's position is shown, even if other
  sources have already shown later keys, unless a batch that the caller has kept covers its place or
  says that the source has ended.
- **Does "never skipped" cover a source that resumes by offset and loses an item?** We say no. The
  next fetch then starts one item late, and nothing shows it, even if that item was fetched for the
  page before. Needs could start one item early, to detect it, but every fetch would then overlap.
- **Which is believed when batches that end together differ on whether there's more?** The one that
  starts later, and then the one that's later in the list. So a caller should add each answer to the
  end of its list, or an older empty "has more" could overrule it and bring the same need back for
  ever. And an older empty "has ended" overrules a newer, longer "has more". If "has ended" always
  won, the list's order wouldn't matter, but a source that has grown would more often seem to have ended.
- **Should a source be able to get further without returning an item?** A filtered scan can return
  nothing but a token to go on from. Here an empty batch that says "has more" gives no new position, so
  the same need comes back, and the caller has to fetch until it has an item or the end. The
  alternative is a position that names no item.
- **May one source's position vouch for another?** We say no. An item is certain once it comes no later
  than the last known item of every source that hasn't ended. So a source with no known item holds
  everything back, even an item with the first possible key, or with the key that was last shown.
  Releasing that last kind would save a fetch in a run of equal keys, but only suits unchanged sources.
- **May a partial page be shown?** We say yes. It holds the items that are already certain, and comes
  with the cursor that follows them.
- **How do equal keys rank?** By the order in which the sources were listed, and within a source in
  that source's own order.

## Rules that must always hold
1. An item is never released while an unfetched one could precede it.
2. Over unchanged sources, the pages join into exactly the full merge, even when equal keys straddle
   a page.
3. A fetched item that wasn't shown is never skipped.
4. An item that is certain is never held back from a page that has room for it.
5. Fetching what a partial page asks for completes that page, and no source is asked for an item that
   the page couldn't use.
6. The end is reported only when every source has ended and everything in them has been shown.

## Other rules
- A full page that is known to end the feed is `:last`. If a source hasn't yet said that it has
  ended, the page is `:full`, and an empty `:last` may follow.
- Needs that have the same amount are in the order in which their sources were listed.
- A cursor doesn't remember that a source has ended, so a later call asks that source again unless
  its final batch is still on hand. Polling from the last cursor finds items added at the end.
- Of a source's batches, the one that reaches furthest says whether there's more.
- Batches are compared by key and id, and only over the stretch that the page could use.
- A batch that ends behind the cursor by its offsets, but holds a key later than the cursor's for that
  source, is a conflict and isn't passed. If its last key just equals the cursor's, it's passed.
- A batch is refused if an entry has a NaN key, or if it holds the item (by key and non-empty id) that
  it claims to follow, or would take its source past offset 2^56.
- A token is refused unless it has the same sources, in the same order, and the same direction. So
  adding a source ends old tokens. A token with a field that we don't know is refused too.
