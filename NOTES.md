# Notes

## Open questions about the spec
- **What if a source changes between pages?** The spec promises the full merge only over unchanged
  sources. We take "never skipped" to be about the items after the cursor, since one position per
  source can't remember an item that later appears behind it. Such an item isn't shown until the
  reader starts again. One that appears ahead of its own source's position is shown, even if other
  sources have already shown later keys, unless a batch that the caller has kept covers its place or
  says that the source has ended.
- **May a partial page be shown?** We say yes. It holds the items that are already certain, and comes
  with the cursor that follows them.
- **How do equal keys rank?** By the order in which the sources were listed, and within a source in
  that source's own order.

## Rules that must always hold
1. An item is never released while an unfetched one could precede it.
2. Over unchanged sources, the pages join into exactly the full merge, even when equal keys straddle
   a page.
3. A fetched item that wasn't shown is never skipped.
4. An item that is certain is never held back from a page that has room for it.
5. Fetching what a partial page asks for completes that page, and no source is asked for an item that
   the page couldn't use.
6. The end is reported only when every source has ended and everything in them has been shown.

## Other rules
- A full page that is known to end the feed is `:last`. If a source hasn't yet said that it has
  ended, the page is `:full`, and an empty `:last` may follow.
- An item is certain once it comes no later than the last known item of every source that hasn't
  ended. So a source with no known item holds everything back, even an item with the first possible
  key.
- Needs that have the same amount are in the order in which their sources were listed.
- A cursor doesn't remember that a source has ended, so a later call asks that source again unless
  its final batch is still on hand. Polling from the last cursor finds items added at the end.
- Of a source's batches, the one that reaches furthest says whether there's more. On a tie it's the
  one that starts later, and then the one that's later in the list. So a caller should add each answer
  to the end of its list, or an older empty batch that says "has more" could overrule it.
- An empty batch that says "has more" gives no new position, so the same need comes back.
- Batches are compared by key and id, and only over the stretch that the page could use.
- A batch that ends behind the cursor by its offsets, but holds a key later than the cursor's for that
  source, is a conflict and isn't passed. If its last key just equals the cursor's, it's passed.
- A batch is refused if it has a NaN key, or holds the item (by key and non-empty id) that it claims
  to follow, or would take its source past offset 2^56.
- A token is refused unless it has the same sources, in the same order, and the same direction. So
  adding a source ends old tokens. A token with a field that we don't know is refused too.
