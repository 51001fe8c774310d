# Reviews

## 2027-01-09, of c9b457f

Two bugs, both seen on the built server. Below, "before" is 2023-05-01, "after" is 2024-05-01, and the
split is 2024-01-01. Each case starts from an empty corpus.

### Bug 1. Turkish words and names don't ignore case
NOTES.md says that words, sources, regions and genres ignore case, and README.md that sources are
independent only if their names differ by more than case, spacing, quotes and dashes. Neither makes an
exception. In Turkish and Azerbaijani the capital of i is İ (U+0130), and that of ı (U+0131) is I. So
any such word that begins a sentence is counted as another word, with no warning.

| Input | Right answer | The program's |
|-|-|-|
| s1 to s16 have "iyi" before, and "İyi" after | `/counts?term=iyi` has `uses` 32, its spread is `steady`, and `/trending` is empty | `uses` 16, and `receding` with strength 4.00. `/trending` lists "i̇yi" (i, U+0307, y, i) as `spreading` with 4.00 |
| The same with "ışık" and "Işık" | `steady`, and an empty list | `receding` with 4.00, and "işık" is listed with 4.00 |
| Before, source "ipek" has "so mid" and b "hello there". After, "ipek" has "very mid", "İPEK" "mid again" and b "good evening" | "mid" is `repeating`, with `sources` 1 after, as it is if that source is typed "Ipek" | `spreading`, with `sources` 2, against rule 3 |
| Passages with "çok" are posted in the region "İzmir" | `/counts?term=çok&region=izmir` finds them | `uses` 0 and `words` 0 |
| Source a has "bu ışık çok iyi değil mi", and then b has "BU IŞIK ÇOK İYİ DEĞİL Mİ" | The second is a copy | `is_copy` is false, and "çok" has 2 `sources` |

The cases with ı need the owner's word, since I is also the capital of the English i. Those with İ
have no such conflict.

### Bug 2. A refusal's speed tells a guest that a rare phrase is used, even on an idle server
- **Input.** Post 5,000 passages. Source a has "secret phrase" in 500, as a signature might be, and 50
  other sources have "hello there" in the rest. With no token, ask `/counts` for "secret phrase" and
  "phrase secret" 100 times each, one request at a time and in random order, and compare the median
  times. That's a third of what an address may send at once.
- **Right answer.** The two can't be told apart, by rule 10. README.md says that a refusal's speed
  doesn't show how often a phrase is used, and makes an exception only for an overloaded server.
- **The program's.** Both get the same 403, but the used phrase was slower in 20 trials of 20, at about
  5.61 ms against 5.45 ms. With 2,000 of 20,000 passages the gap was 0.6 ms, and two unused phrases
  couldn't be told apart.
- **How far it goes.** With the phrase in 50 of 5,000 passages it was slower in 17 trials of 20. In 5,
  it was 10 of 20, which is chance. All of this was over loopback, and a network would add noise.

### For the owner to decide
Each of these was seen, and could hurt a user, but may be what's wanted.
1. **A guest can gather one source's words.** If one source alone has "Mara left her husband", then
   "mara" with "husband" has `sources` 1, and "mara" with another source's "hello" has 2. README.md
   says so, and it's an open question in NOTES.md.
2. **A guest can work out a rare phrase from common ones.** Three sources have "Mara left. Left him"
   before, and a fourth has "Mara left him" after. That phrase gets 403, but from 2024-05-01 a guest
   gets `words` 3, and one use each of "mara left" and "left him". README.md says so too.
3. **Two more ways to type one word make a false trend.** If 16 sources go from "пам’ять" to "памʼять"
   (U+02BC, a usual Ukrainian apostrophe), or from "جميل" to "جمـيل" (stretched by U+0640), the first
   is `receding` and the second is listed as `spreading`, each with 4.00. "donʼt" isn't "don't" either.
   A tag reads U+02BC as an apostrophe, but in some languages it's a letter.
4. **Many ordinary words can't be asked for in scripts without spaces.** The Thai "สวัสดี" and the
   Chinese "遥遥领先" get 400 for having over three words, since each character is one.
5. **A Thai phrase can cross a space that has no Thai next to it.** `“ไป” “มา”` and `ไป😀 😀ก` are each
   one sentence, so the first has a use of "ปม". That's as NOTES.md has it, but hard to square with rule 2.
6. **Greek comes back misspelled.** "κάνεις" is sent back as "κάνεισ". It can be asked for again.
7. **A middle dot joins two words.** That suits the Catalan "col·lecció", but the Korean list "사과·배"
   has no use of "사과". NOTES.md doesn't give this rule.
8. **A journal that's cut short after a crash opens without its lost passages.** After 100 passages and
   a kill, with the journal cut to 9,000 bytes, the server started with 2 and gave out id 3 again. It
   only logged a torn line. After a clean stop it refuses to start. This is the store's way, so check
   any copy of the folder that was made while the server ran or after it crashed.

### What was tried, and found right
- An independent model of all seven reports, on 25 random corpora with copies and late originals: 750
  questions of one to ten forms, as an admin and as a guest, and 100 trending lists. Every number,
  order, page and refusal agreed, also after a kill and a restart.
- Odd query strings and dates, empty slices, odd tags and account names, and text in a dozen scripts.
- The densest and oddest passages of 20,000 bytes, 16 at once, and a page of 1,000 of the largest.
  With 8 million Cyrillic words in 8,000 passages, the slowest report took 5 s. Nothing panicked.
- One `Idempotency-Key` sent eight times at once, by another collector, with another body and after a
  kill. A kill while eight collectors appended lost none of the 977 accepted passages.
- A second server on the same folder is refused. Joining under a deleted collector's or admin's name
  gives no role, even after a restart with that `ADMIN_NAME`.
