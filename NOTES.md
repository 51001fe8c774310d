# Notes

## Rules that must always hold
1. Counts over adjoining periods add up exactly, whoever asks for them.
2. The `uses` of several forms are the sum of each form's own, in every slice.
3. A phrase never crosses a sentence boundary.
4. A term is called spreading only when its number of independent sources grows, and never for a rise
   in rate that one source alone supplies.
5. A rate is always relative to the amount of text collected for that slice.
6. A passage that largely copies earlier ones never adds to a count.
7. Only collectors and admins add passages. One that was accepted is never lost or changed, even if its
   collector's account is deleted. Its stored counts are those of its text, and never change either.
8. Guests and collectors never see the underlying text, and the trending list tells them nothing of it.
9. A guest can't tell a phrase that one or two sources used from one that nobody used, by asking for
   that phrase, alone or among other forms. On an idle server that goes for the reply's speed too,
   even if they hang up.
10. The trending list is of the corpus at one moment, and agrees with `/spread`. No qualifying term is
    missed, no other is shown, and asking `/spread` for an entry's term, as it's spelled, gives the
    same numbers.
11. Names that are read alike are one source, region or genre, whenever their passages were stored,
    and are shown as they're read. That's in lower case and without extra spaces, with ' for ‘ ’ ʼ ＇,
    " for “ ”, - for ‐ ‑ ‒ – — −, and i for a dotted i (see "Words").
12. No change of roles leaves the service without an admin.

## Other rules

### Sentences
- A sentence ends at every line break, ellipsis, full stop, question mark and exclamation mark, in
  any script or as an emoji, except at a full stop between two of the digits 0 to 9. So "Dr. Who"
  and "node.js" can't be terms, and hard-wrapped text should be unwrapped before it's sent. A mark
  that opens a sentence (¿ ¡) or is written inside a word (the Armenian ՞ ՜) doesn't end one.
- A sentence also ends at a mark that closes a verse or a section, at a space next to Thai or Lao,
  and at what people type for an end mark in a sentence that has any letter of their script: `;` in
  Greek, `:` in Armenian, `|` in Devanagari, Bengali, Gurmukhi and Odia, and `::` or `፡፡` in Ethiopic.

### Words
- A word is a run of letters and digits. A hyphen parts two words, punctuation within a sentence
  doesn't break a phrase, and emoji aren't words.
- An apostrophe or a middle dot (U+00B7) is part of a word if it comes after a letter or a digit and
  before a letter. So "col·lecció" is one word, and so is the Korean list "사과·배", which has no use of
  "사과". Next to katakana or a script without spaces, either one parts two words.
- In scripts without spaces (Chinese, Japanese but for katakana, Thai, Lao, Khmer and Burmese), each
  character is one word. One or more of ー (or ｰ) that don't follow katakana are a word of their own,
  so "すげーラーメン" is す, げ, ー and ラーメン.
- Words ignore case, styled letters, the Armenian ՛ ՜ ՞, and underscores at either end. Accents count.
  A letter is styled if Unicode says so, as it does of ⓐ but not of 🅲 or ʀ.
- In words, ‘ ’ ＇ and ʼ (U+02BC) are read as ', and so ŉ as 'n. The Arabic stretch mark (U+0640) is
  read as if it weren't there, though it counts in a name.
- A dotted i is read as i. That's İ, or i or I with a dot above (U+0307). The dot may come after a
  mark that's under the letter, but over another accent it counts.
- Korean's lone letters (U+3131 to U+318E, but for the filler) never fuse into a syllable, and are
  spelled as those letters, even if they're sent half-width. They aren't the parts of a syllable that
  look like them (U+1100 to U+11FF), nor the circled letters, which are read as those parts.

### Passages and copies
- A new passage needs at least one word, and a date that has begun somewhere on Earth. Its source,
  region and genre have up to 200 characters each. Its text is shown just as it was sent.
- A passage of under five words is never a copy. A longer one can be a copy of its own source's
  passages, or of ones outside the slice.
- In finding copies, three letters of Thai, Lao, Khmer, Burmese or hiragana make one word.

### Questions
- A term gets 400 if any of its values has no words, has more than three or crosses a sentence's end.
  An empty value has no words, and a repeated one counts toward the limit of ten.
- `from`, `to` and `split` may be before 1400. `limit` is 1 to 1,000.
- A name that a route doesn't take is reported before any value that's bad or missing. Names in a query
  are case-sensitive. An empty one, as in `&=north`, gets 400 with no `field`, and a stray `&` is
  ignored. Routes that read no query, such as `/passages/:id`, ignore theirs.
- At `/counts`, a token that's wrong or has ended is the same as none.

### Answers
- Uses may overlap, so "ha ha ha" has "ha ha" twice, and "big rizz king" has two uses of the term
  whose forms are "big rizz" and "rizz king".
- Every route spells a term and its forms as the trending list does. To be read as the same words
  again, that can take an underscore or a hyphen, as in `_'tis`.
- A timeline follows the calendar, with weeks from Monday. One of over 10,000 periods gets 400 on `by`.
  With no `from` or `to`, it starts or ends at the slice's first or last passage.
- A strength is shown with two decimals, even when it's 0.00.
- Regions that took a term up on the same day share a rank. Those that haven't come last, with no
  rank. Only uses inside the slice count toward taking it up.
- A region's `first_sampled` is the date of its first passage in the slice that isn't a copy, or null
  if it has only copies.
- A neighbor is in the term's own sentence, and never in a copy. It may be another of the term's forms.
