# Notes

## Open questions about the spec
None.

## Rules that must always hold
1. An item is never released while an unfetched one could precede it. A feed that remembers takes a
   remembered key or end at its word, so there an item that was added since may come late.
2. Over unchanged sources, the pages join into exactly the full merge, even when equal keys straddle
   a page.
3. A fetched item that wasn't shown is never skipped. For this, a source that can change and resumes by
   offset has to be answered in the checked way, and one that resumes by "starting after" an id, with
   an ordinary answer, has to have keys that never change. In the checked and inclusive ways, equal
   keys need ids of their own and a steady order.
4. An item that is certain is never held back from a page that has room for it.
5. Fetching what a partial page asks for completes that page, and no source is asked for an item that
   the page couldn't use, except those that a checked or inclusive answer repeats. A need's amount
   doesn't count those. An item that was added ahead of a remembered key may make it take more rounds.
6. The end is reported only when every source has ended and everything in them has been shown. A
   remembered end counts, so what was added after it is left for polling.
7. If needs are answered in the checked way, and equal keys have ids of their own and a steady order,
   then whatever is added or deleted between fetches, an item that stays in its source is never skipped
   or shown twice. The caller gets the right items or a refusal.
8. Over unchanged sources, a truthful checked answer is never refused. Nor is a truthful inclusive one,
   if items with equal keys have different ids, except as rule 15 says.
9. Whatever is added or deleted, remembering never makes an item that stays in its source be skipped or
   shown twice.
10. Over unchanged sources, if the first need is for a source whose key is remembered, that source's
    item is the very next after those that are certain.
11. No item is shown twice because an inclusive answer repeated it, if equal keys have ids of their own
    and a steady order.
12. In all of these rules, an item whose key changes counts as deleted and then added. So it may itself
    be shown again or missed.
13. An inclusive answer's entries with the position's key are left out only up to the position's own
    item, which is found by its id. Those that follow it are new.
14. Where that item can't be picked out from them, an answer that goes past them or ends the source is
    refused as ambiguous, even if all of them had in fact been shown.
15. An inclusive answer that has entries either brings a new one, ends its source, or is refused. One
    that leaves all of them out and says that there's more is refused as making no progress.
16. In any feed, polling from the last cursor finds items added at the end. To poll, the caller drops
    every batch first, and not just those that the cursor has passed.
17. A token that's made gives back the keys of its cursor, remembered ones included. Making one fails
    if a key wouldn't be read back as an equal key.
18. With keys of type Int, Moment, `(Moment, Int)` or Text, no call stops a program that says
    `must not panic` from being released.

## Other rules
- An item that's added behind its source's position isn't shown until the reader starts again. Nor is
  one that's added where a kept batch covers its place, or after a kept batch that ends its source.
  Any other is shown, even if other sources have already shown later keys.
- Where equal keys have no ids, reuse one or change their order, a refusal doesn't always come, since
  nothing can tell an item from the one that was there. After a page of p q from p q r, a source that
  becomes r q is accepted, and r is skipped.
- Equal keys rank by the order in which the sources were listed, and within a source in that source's
  own order.
- One source's position doesn't vouch for another. So a source with no known item holds everything
  back, even an item with the first possible key, or with the key that was last shown.
- A partial page may be shown. It holds the items that are already certain, and comes with the cursor
  that follows them.
- An empty batch gives no new position. If it says that there's more, the same need comes back, so a
  filtered scan has to fetch until it has an item or the end.
- A full page that is known to end the feed is `:last`. If a source hasn't yet said that it has
  ended, the page is `:full`, and an empty `:last` may follow.
- In a feed that doesn't remember, needs that have the same amount are in the order in which their
  sources were listed, and a source that has ended is asked again unless its final batch is still on hand.
- Of a source's batches, the one that reaches furthest says whether there's more. Of those that end
  together, the one that starts later is believed, and then the one that's later in the list.
- Batches are compared by key and id, and only over the stretch that the page could use.
- A batch that ends behind the cursor by its offsets, but holds a key later than the cursor's for that
  source, is a conflict and isn't passed. If its last key just equals the cursor's, it's passed.
- A batch is refused if an entry has a NaN key, or if it holds the item (by key and non-empty id) that
  it claims to follow, or would take its source past offset 2^56.
- A checked answer is tested for a shift before any of the rules for a batch. It's always refused as
  shifted for a position at offset 0, which only a forged token has. That need's `checked_offset` is 0.
- An inclusive answer is tested by the rules for a batch before it's refused as ambiguous.
- An inclusive answer that says there's more, and has only entries with the position's key, is never
  ambiguous. It makes no progress, unless just one of them has the position's id, that id isn't empty,
  and an entry follows it.
- A need whose amount is the largest Int has that as its `checked_amount` too.
- A token is refused unless it has the same sources, in the same order, and the same direction. So
  adding a source ends old tokens. A token with a field that we don't know is refused too.
- If several sources have a key that a token can't hold, the error names the first that's listed.
- A remembered item takes up no room in any need, since it may have gone.
- If two batches disagree about the item just beyond a page's reach, the key that's remembered is from
  the one that starts earlier, and then from the one that's earlier in the list.
- A feed that doesn't remember ignores what a token remembers, and has nothing to forget. Any feed refuses
  a token as unreadable if a source has both a key and an end, or a key that's invalid or precedes its
  own position's.
