# Notes

## Open questions
None.

## Rules that must always hold
1. Counts over adjoining periods add up exactly.
2. A phrase never crosses a sentence boundary.
3. A term is called spreading only when its number of independent sources grows.
4. A rate is always relative to the amount of text collected for that slice.
5. A passage that largely copies earlier ones never adds to a count.
6. Guests never see the underlying text.
7. Only collectors and admins add passages, and one that was accepted is never lost or changed.
8. A passage's stored counts are those of its text, and never change.
9. A rise in rate that one source alone supplies never makes a term spreading.
10. A guest can't tell a phrase that one or two sources used from one that nobody used, by asking for
    that phrase, alone or among other forms. On an idle server that goes for the reply's speed too,
    even if they hang up. The counts that guests do get still add up over adjoining periods.
11. No change of roles leaves the service without an admin.
12. The trending list agrees with `/spread`. No qualifying term is missed, no other is shown, and
    asking `/spread` for an entry's term, as it's spelled, gives the same numbers.
13. The list reflects the corpus at one moment, and tells guests and collectors nothing of the text.
14. The `uses` of several forms are the sum of each form's own, in every slice.
15. Names that differ only in İ, or a dotted i or I, for i are one source, region or genre, whenever
    their passages were stored.

## Other rules
- A sentence ends at every line break, ellipsis, full stop, question mark and exclamation mark, in
  any script or as an emoji, except at a full stop between two of the digits 0 to 9. So "Dr. Who"
  and "node.js" can't be terms, and hard-wrapped text should be unwrapped before it's sent. A mark
  that opens a sentence (¿ ¡) or is written inside a word (the Armenian ՞ ՜) doesn't end one.
- A sentence also ends at a mark that closes a verse or a section, at a space next to Thai or Lao,
  and at what people type for an end mark in a sentence that has any letter of their script: `;` in
  Greek, `:` in Armenian, `|` in Devanagari, Bengali, Gurmukhi and Odia, and `::` or `፡፡` in Ethiopic.
- A word is a run of letters and digits, and may have an apostrophe inside. A hyphen parts two words,
  punctuation within a sentence doesn't break a phrase, and emoji aren't words.
- In scripts without spaces (Chinese, Japanese but for katakana, Thai, Lao, Khmer and Burmese), each
  character is one word. One or more of ー (or ｰ) that don't follow katakana are a word of their own,
  so "すげーラーメン" is す, げ, ー and ラーメン.
- Words ignore case, styled letters, curly apostrophes, the Armenian ՛ ՜ ՞, and underscores at either
  end. Accents count. A letter is styled if Unicode says so, as it does of ⓐ but not of 🅲 or ʀ.
- In words, sources, regions and genres, İ is read as i, and so is i or I with a dot above (U+0307).
  The dot may come after a mark that's under the letter, but over another accent it counts.
- In text and terms, ʼ (U+02BC) is read just as ’ is, and so ŉ as ’n. The Arabic stretch mark (U+0640)
  is read as if it weren't there. A name keeps it.
- Korean's lone letters (U+3131 to U+318E, but for the filler) never fuse into a syllable, and are
  spelled as those letters, even if they're sent half-width. They aren't the parts of a syllable that
  look like them (U+1100 to U+11FF), nor the circled letters, which are read as those parts.
- Uses may overlap, so "ha ha ha" has "ha ha" twice, and "big rizz king" has two uses of the term
  whose forms are "big rizz" and "rizz king".
- A term gets 400 if any of its values has no words, has more than three or crosses a sentence's end.
  An empty value has no words, and a repeated one counts toward the limit of ten.
- At `/counts`, a token that's wrong or has ended is the same as none.
- Sources, regions and genres have up to 200 characters, ignore case and extra spaces, and are shown
  in lower case. In them, ‘ ’ ʼ ＇ are read and shown as ', “ ” as ", and ‐ ‑ ‒ – — − as -. That goes
  for passages that were stored with those marks too. A passage's text keeps its own.
- A new passage needs at least one word, and a date from 1400-01-01 on that has begun somewhere on
  Earth. A question may name an earlier date.
- A passage of under five words is never a copy. A longer one can be a copy of its own source's
  passages, or of ones outside the slice. One that only quotes a little counts in full.
- In finding copies, three letters of Thai, Lao, Khmer, Burmese or hiragana make one word.
- A timeline follows the calendar, with weeks from Monday, and has at most 10,000 periods. With no
  `from` or `to`, it starts or ends at the slice's first or last passage.
- A period's trend is since the latest earlier period of that timeline that has any text.
- Regions that took a term up on the same day share a rank. Those that haven't come last, with no
  rank. Only uses inside the slice count toward taking it up.
- A region's `first_sampled` is the date of its first passage in the slice that isn't a copy, or null
  if it has only copies.
- A neighbor is in the term's own sentence, and never in a copy. It may be another of the term's forms.
- A trend's strength is rounded down exactly, and is shown with two decimals even when it's 0.00.
- Every route spells a term and its forms as the list does, so that they're read as the same words if
  they're asked for again. That can take an underscore or a hyphen, as in `_'tis`.
- `limit` is at most 1,000.
- A name that a route doesn't take is reported before any value that's bad or missing. Names are
  case-sensitive. An empty one, as in `&=north`, gets 400 with no `field`, and a stray `&` is ignored.
  Routes that read no query, such as `/passages/:id`, ignore theirs.
- Deleting an account leaves its passages.
