# Notes

## Open questions
- **Can a passage be corrected or withdrawn?** The spec only has collectors append, so it can't. A
  mistyped date or source therefore stays in the counts.
- **What is "largely", and how large is the discount?** A passage is a copy if more than half of
  its distinct five-word runs are in earlier passages. A copy then counts for nothing, in the uses
  and in the amount of text alike.
- **Does "earlier" go by date or by arrival?** By date, and by arrival only within a day. So an old
  passage that arrives late can turn a newer one into a copy, and lower counts that were already
  reported.
- **When are two sources independent?** When their names differ, and each has used the term in a
  passage that isn't a copy. Nothing knows that two names have one owner.

## Rules that must always hold
1. Counts over adjoining periods add up exactly.
2. A phrase never crosses a sentence boundary.
3. A term is called spreading only when its number of independent sources grows.
4. A rate is always relative to the amount of text collected for that slice.
5. A passage that largely copies earlier ones never adds to a count.
6. Guests never see the underlying text.
7. Only collectors add passages, and one that was accepted is never lost or changed.
