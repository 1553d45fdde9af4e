# Notes

## Open questions about the spec
None.

## Rules that must always hold
1. An item is never released while an unfetched one could precede it. A feed that remembers takes a
   remembered key or end at its word, so there an item that was added since may come late.
2. Over unchanged sources, the pages join into exactly the full merge, even when equal keys straddle
   a page.
3. A fetched item that wasn't shown is never skipped. Whatever is added or deleted between fetches, an
   item that stays in its source is never skipped or shown twice, whether or not the feed remembers.
   The caller gets the right items or a refusal. This has conditions:
   - A source that can change and resumes by offset has to be answered in the checked way.
   - One that resumes by "starting after" an id, with an ordinary answer, needs keys that never change.
   - In the checked and inclusive ways, equal keys need ids of their own and a steady order.
4. An item that is certain is never held back from a page that has room for it.
5. Fetching what a partial page asks for completes that page, and no source is asked for an item that
   the page couldn't use, except those that a checked or inclusive answer repeats. A need's amount
   doesn't count those. An item that was added ahead of a remembered key may make it take more rounds.
6. The end is reported only when every source has ended and everything in them has been shown. A
   remembered end counts. In any feed, polling from the last cursor with no batches finds the items
   that were added at the end.
7. Over unchanged sources, a truthful checked answer is never refused. Nor is a truthful inclusive one,
   if items with equal keys have different ids, unless it makes no progress.
8. Over unchanged sources, if the first need is for a source whose key is remembered, that source's
   item is the very next after those that are certain.
9. An inclusive answer's entries with the position's key are left out only up to the position's own
   item, which is found by its id. Where that item can't be picked out, an answer that goes past those
   entries or ends the source is refused as ambiguous, even if all of them had in fact been shown.
10. An inclusive answer that has entries either brings a new one, ends its source, or is refused. One
    that leaves all of them out and says that there's more is refused as making no progress.
11. A token that's made gives back the keys of its cursor, remembered ones included. Making one fails
    if a key wouldn't be read back as an equal key.
12. With keys of type Int, Moment, `(Moment, Int)` or Text, no call stops a program that says
    `must not panic` from being released.

In all of these, an item whose key changes counts as deleted and then added.

## Other rules
Pages and needs:
- An item that's added ahead of its source's position and batches is shown, even if other sources have
  already shown later keys.
- One source's position doesn't vouch for another. So a source with no known item holds everything
  back, even an item with the first possible key, or with the key that was last shown.
- A full page that is known to end the feed is `:last`. If a source hasn't yet said that it has
  ended, the page is `:full`, and an empty `:last` may follow.
- In a feed that doesn't remember, needs that have the same amount are in the order in which their
  sources were listed.
- A need whose amount is the largest Int has that as its `checked_amount` too.

Batches:
- Of a source's batches, the one that reaches furthest says whether there's more. Of those that end
  together, the one that starts later is believed, and then the one that's later in the list.
- Batches are compared by key and id, and only over the stretch that the page could use. If two disagree
  about the item just beyond that, the key that's remembered is from the one that starts earlier, and
  then from the one that's earlier in the list.
- A batch that ends behind the cursor by its offsets, but holds a key later than the cursor's for that
  source, is a conflict and isn't passed. If its last key just equals the cursor's, it's passed.
- A batch is refused if an entry has a NaN key, or if it holds the item (by key and non-empty id) that
  it claims to follow, or would take its source past offset 2^56.

Checked and inclusive answers:
- An error's index counts every entry that was handed over, repeats included.
- An inclusive answer with no entries isn't refused. If it says that there's more, the same need comes back.
- A checked answer is tested for a shift before any of the rules for a batch. It's always refused as
  shifted for a position at offset 0, which only a forged token has. That need's `checked_offset` is 0.
- An inclusive answer is tested by the rules for a batch before it's refused as ambiguous.
- An inclusive answer that says there's more, and has only entries with the position's key, is never
  ambiguous. It makes no progress, unless just one of them has the position's id, that id isn't empty,
  and an entry follows it.

Remembering:
- Batches outrank what's remembered, and none is refused for disagreeing with it. A batch that reaches a
  source's position says whether there's more. A key stands until a batch holds an item past the position
  or ends the source.
- A source whose end is remembered has no need. The other needs are in the order of their sources' last
  known items, after those of sources with none.
- A remembered item takes up no room in any need, since it may have gone.

Cursors and tokens:
- A cursor can't list a source twice, or forget one that it doesn't have.
- A token is refused unless it has the same sources, in the same order, and the same direction. So
  adding a source ends old tokens. A token with a field that we don't know is refused too.
- The cursor that calls `resume` decides whether the feed remembers, and one that doesn't ignores what a
  token remembers. But any feed refuses a token as unreadable if a source has both a key and an end, or a
  key that's invalid or precedes its own position's.
- If several sources have a key that a token can't hold, the error names the first that's listed.
