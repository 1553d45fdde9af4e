# Reviews

## 2027-01-07, at e3e98f2
**No bug found.** The limits below can still hurt a user, and are for the owner to decide.

Tried, through callers that aren't committed:
- 300,000 drawn feeds of up to four sources with many ties, against a plain sort. They mixed the three
  ways of answering, both orders, remembering, forgetting, tokens, partial pages, page sizes, and kept,
  dropped, repeated and shuffled batches. In half, items were added and deleted between fetches. No item
  that stayed was skipped or shown twice, and no feed of unchanged sources was refused.
- Tokens for the extremes of Int, Moment and F64, for F32, nanosecond, record and list keys, and for odd
  and 10 MB text. All came back exactly. Forged tokens (offsets of 0 and about 2^56, two million levels or
  digits, a repeated field) caused no panic.
- Polling, the gaps that README.md and NOTES.md name, pages of up to a million, and up to 3,000 sources.

### For the owner to decide
Each was seen, and the worst come first. Unless it says otherwise, there's one source, the order is
ascending, pages hold 2, and only the token is kept.

1. **Equal keys with no ids can lose an item, with no error.** p and q have key 1, r has key 2, and pages
   hold 1. The inclusive answer is p q r, and page one is p. Then p is deleted, and the answer q r is
   accepted. The feed ends as p r, though q was fetched and never deleted. README.md asks for ids here, and
   the ticket would drop q too. But rule 3 makes no such exception, and both README.md's table and the second
   open question in NOTES.md say that this answer is refused. The checked way has the same gap: p q r
   share a key, page one is p q, p is deleted, and r is never shown.
2. **A source that reorders its equal keys repeats or loses an item, even with ids.** A query with only
   `ORDER BY time` may do so. After a page of p q, on one key, the inclusive answer q p r shows p twice.
   If r has that key too, p r q skips r. So does the checked answer of a source that has become r q.
   README.md asks for a steady order, but rule 11 and the ticket's "must hold" make no exception.
3. **An inclusive feed can fetch for ever, with no error.** p q r have key 1, s has key 2, and the source
   sends at most 3, as in the ticket's cases. Page two was still asking after 998 fetches, and README.md's
   handler has no way out. The ticket specifies this. The same happens with unique keys if the caller
   follows the advice for `need.answer`, and says that there's more until a fetch comes back empty, since
   the repeat always comes back. "From a key" gives no other advice.
4. **Two answers that the ticket accepts are refused.** These are the open questions in NOTES.md. In the
   ticket's case 3, if q is deleted after page one, the answer p r s fails with `AmbiguousRepeats`, where
   the ticket gives r s. With no ids and nothing deleted, p q r fails, so starting again doesn't help.
5. **Polling finds nothing if batches are kept.** `has_passed` is false for the batch that ends a source,
   so a caller who drops just what it says to gets an empty `:last`, and no need, from every poll. NOTES.md
   says both that such an item isn't shown and that polling finds added items "in any feed".
6. **README.md's handler never shows an item that's added after a remembered end.** a holds 1, b holds
   2 4 6, and a3 is added after page one. The feed ends as a1 b2 b4 b6, and the handler returns no token to
   poll from. If a holds 9 too, a3 comes late, after b6. This is the stated price of remembering.
7. **A page that takes many fetches takes time by their square, or worse.** README.md's cost of "a page" is
   that of one call, and its handler makes a call for each fetch. From three sources that send 100 at a
   time, a page of 10,000 took 25 ms, and one of 300,000 took 71 s. A million took 192 s answering every
   need, but 0.13 s taking each partial page's cursor. A first page of 20 from 3,000 sources took 51 s
   answering only first needs, as README.md advises, and 0.07 s answering them all. The spec has only
   "several" sources, for a screen, so this isn't counted as a bug.
8. **The short ways to resume skip silently,** as README.md warns. p q r share a key, and page one is p q.
   r is lost if `need.answer` is given what follows the key alone, or what's at `need.offset()` once p has
   been deleted.

## 2027-01-07, at bbae0dd
**One bug found,** in a source whose items can change their keys. The review above only added and deleted.

Tried, through an importer that isn't committed:
- Items whose keys are edited between pages, in all four ways of README.md's "Fetching" table, with and
  without remembering. Also a source that lags, is emptied, or holds the same row twice.
- 5,000 feeds with another merged feed as a source, and its tokens as ids. 5,000 more whose fetches ran in
  tasks and were lost or came pages late, while the reader went back to old tokens. All matched a plain sort.
- Whole feeds by token on some twenty kinds of key, such as dates, durations, UUIDs, decimals, bytes and
  text that looks like a token. NaNs inside tuples, lists and records were all refused.
- JavaScript and Wasm builds, which gave the native answers for edited keys, ids past 2^53 and text beyond
  U+FFFF. Long batches and 1 MB values, whose time was in proportion. Releases of the package and of importers.

### Bug: resuming by "starting after" loses or repeats items that never changed, with no error
It happens when the last item that was shown gets a new key, as in a feed sorted by score or by time of
last change. There's one source, the order is descending, pages hold 2, and only the token is kept. The
source is always sorted, has unique ids, and sends up to 3 of the items that follow `after.id`. They go to
`need.answer`. Both cases are the same whether or not the feed remembers.

| | Lost | Repeated |
|-|-|-|
| The source, as id:key | p:9 q:7 r:5 s:3 | p:5 q:5 r:5 s:1 |
| Page one, for which p q r are fetched | p q | p q |
| Then q's key changes, leaving | p:9 r:5 s:3 q:1 | q:9 p:5 r:5 s:1 |
| The answer after q | Nothing, and no more | p r s, and no more |
| The right page two | r s, or a refusal | r s, or a refusal |
| What the package gave | An empty `:last`. **r and s are never shown** | p r, and then s. **p is shown twice** |

SPEC.md and rule 3 say that a fetched item that wasn't shown, here r, is never skipped, and rule 3's only
condition is for offsets. README.md's table says of this way that nothing is repeated and only an added item
can be missed, "if it still knows that id", and the source does. The demo's payments resume in this way.
README.md does say that a query that leaves items out isn't noticed, but this is the query that it advises.
On the same changes, the other three ways each gave r s or a refusal.

### For the owner to decide
Each was seen, and the worst come first.

1. **The edited item itself is repeated or missed.** In the first case above, a query on the key and an id, and
   the inclusive way, give p q, r s and then q again, though README.md's table says that nothing is repeated.
   If instead r moves to the top after page one, it's never shown, though it was fetched, and only the checked
   way refuses. An edit may fairly count as a delete and an add, but no document says so, or that keys must
   stay the same.
2. **A remembered end can hide a source for ever.** In an ascending feed that remembers, b starts empty and
   gains an item after each page, and a gains a page's worth. After 1,000 pages, none of b's items had been
   shown. README.md says to poll from the last page, but a reader who's always behind on a never gets one.
3. **A key whose JSON leaves something out makes a wrong token, with no error.** The key was a record of `at`
   and `seq`, with `skip seq` in its `Json` line, and the source was queried by key. From (2, 4), (1, 3),
   (1, 2) and (1, 1), descending, the feed ended after the first two. Ascending, page one kept coming back.
   README.md says only that K is "any ordered key".
4. **An importer with `must not panic` can't be released if it uses the checked or inclusive way.** Both calls
   are reported as reaching an unproved guard, at batch.stet:41, though README.md says that they're proved
   never to panic. I saw no panic. The same program is released with `need.answer` in their place, or under
   `must only panic explicitly`.
5. **Of two batches with the same item, the older value is shown.** With p as "old" in one batch and "new" in
   the next, both from the start, the page has "old". README.md says to drop old batches before a refresh.
