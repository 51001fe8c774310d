# Reviews

The four bugs below have since been fixed, as has the first review's third point. The owner settled the
other points as they stand.

## 2027-01-09, of c9b457f

Two bugs, both seen on the built server. Below, "before" is 2023-05-01, "after" is 2024-05-01, and the
split is 2024-01-01. Each case starts from an empty corpus.

### Bug 1. Turkish words and names don't ignore case
NOTES.md says that words, sources, regions and genres ignore case, and README.md that sources are
independent only if their names differ by more than case, spacing, quotes and dashes. Neither makes an
exception. In Turkish and Azerbaijani the capital of i is İ (U+0130), and that of ı (U+0131) is I. So
any such word that begins a sentence is counted as another word, with no warning.

| Input | Right answer | The program's |
|-|-|-|
| s1 to s16 have "iyi" before, and "İyi" after | `/counts?term=iyi` has `uses` 32, its spread is `steady`, and `/trending` is empty | `uses` 16, and `receding` with strength 4.00. `/trending` lists "i̇yi" (i, U+0307, y, i) as `spreading` with 4.00 |
| The same with "ışık" and "Işık" | `steady`, and an empty list | `receding` with 4.00, and "işık" is listed with 4.00 |
| Before, source "ipek" has "so mid" and b "hello there". After, "ipek" has "very mid", "İPEK" "mid again" and b "good evening" | "mid" is `repeating`, with `sources` 1 after, as it is if that source is typed "Ipek" | `spreading`, with `sources` 2, against rule 3 |
| Passages with "çok" are posted in the region "İzmir" | `/counts?term=çok&region=izmir` finds them | `uses` 0 and `words` 0 |
| Source a has "bu ışık çok iyi değil mi", and then b has "BU IŞIK ÇOK İYİ DEĞİL Mİ" | The second is a copy | `is_copy` is false, and "çok" has 2 `sources` |

The cases with ı need the owner's word, since I is also the capital of the English i. Those with İ
have no such conflict.

### Bug 2. A refusal's speed tells a guest that a rare phrase is used, even on an idle server
- **Input.** Post 5,000 passages. Source a has "secret phrase" in 500, as a signature might be, and 50
  other sources have "hello there" in the rest. With no token, ask `/counts` for "secret phrase" and
  "phrase secret" 100 times each, one request at a time and in random order, and compare the median
  times. That's a third of what an address may send at once.
- **Right answer.** The two can't be told apart, by rule 10. README.md says that a refusal's speed
  doesn't show how often a phrase is used, and makes an exception only for an overloaded server.
- **The program's.** Both get the same 403, but the used phrase was slower in 20 trials of 20, at about
  5.61 ms against 5.45 ms. With 2,000 of 20,000 passages the gap was 0.6 ms, and two unused phrases
  couldn't be told apart.
- **How far it goes.** With the phrase in 50 of 5,000 passages it was slower in 17 trials of 20. In 5,
  it was 10 of 20, which is chance. All of this was over loopback, and a network would add noise.

### For the owner to decide
Each of these was seen, and could hurt a user, but may be what's wanted.
1. **A guest can gather one source's words.** If one source alone has "Mara left her husband", then
   "mara" with "husband" has `sources` 1, and "mara" with another source's "hello" has 2. README.md
   says so, and it's an open question in NOTES.md.
2. **A guest can work out a rare phrase from common ones.** Three sources have "Mara left. Left him"
   before, and a fourth has "Mara left him" after. That phrase gets 403, but from 2024-05-01 a guest
   gets `words` 3, and one use each of "mara left" and "left him". README.md says so too.
3. **Two more ways to type one word make a false trend.** If 16 sources go from "пам’ять" to "памʼять"
   (U+02BC, a usual Ukrainian apostrophe), or from "جميل" to "جمـيل" (stretched by U+0640), the first
   is `receding` and the second is listed as `spreading`, each with 4.00. "donʼt" isn't "don't" either.
   A tag reads U+02BC as an apostrophe, but in some languages it's a letter.
4. **Many ordinary words can't be asked for in scripts without spaces.** The Thai "สวัสดี" and the
   Chinese "遥遥领先" get 400 for having over three words, since each character is one.
5. **A Thai phrase can cross a space that has no Thai next to it.** `“ไป” “มา”` and `ไป😀 😀ก` are each
   one sentence, so the first has a use of "ปม". That's as NOTES.md has it, but hard to square with rule 2.
6. **Greek comes back misspelled.** "κάνεις" is sent back as "κάνεισ". It can be asked for again.
7. **A middle dot joins two words.** That suits the Catalan "col·lecció", but the Korean list "사과·배"
   has no use of "사과". NOTES.md doesn't give this rule.
8. **A journal that's cut short after a crash opens without its lost passages.** After 100 passages and
   a kill, with the journal cut to 9,000 bytes, the server started with 2 and gave out id 3 again. It
   only logged a torn line. After a clean stop it refuses to start. This is the store's way, so check
   any copy of the folder that was made while the server ran or after it crashed.

### What was tried, and found right
- An independent model of all seven reports, on 25 random corpora with copies and late originals: 750
  questions of one to ten forms, as an admin and as a guest, and 100 trending lists. Every number,
  order, page and refusal agreed, also after a kill and a restart.
- Odd query strings and dates, empty slices, odd tags and account names, and text in a dozen scripts.
- The densest and oddest passages of 20,000 bytes, 16 at once, and a page of 1,000 of the largest.
  With 8 million Cyrillic words in 8,000 passages, the slowest report took 5 s. Nothing panicked.
- One `Idempotency-Key` sent eight times at once, by another collector, with another body and after a
  kill. A kill while eight collectors appended lost none of the 977 accepted passages.
- A second server on the same folder is refused. Joining under a deleted collector's or admin's name
  gives no role, even after a restart with that `ADMIN_NAME`.

## 2027-01-09, a second review, of 886176a

Two more bugs, both in how words are found, and both seen on the built server. The code hasn't changed
since the review above, so its two are still open. "Before", "after" and the split are as they are
there, and each case starts from an empty corpus.

### Bug 1. A katakana word isn't counted if it follows a drawn-out hiragana word
Informal Japanese draws a word out with ー (U+30FC), as in "すげー" or "あー". The mark lengthens the
vowel before it, and no word begins with it. But it's counted as the start of the next word if that's
in katakana, as many new words are. So both words lose the use, with no warning.

| s1 to s16 have | Right answer | The program's |
|-|-|-|
| "ラーメン" before, and "すげーラーメン" after | "ラーメン" has 16 `uses` after and is `steady`, as it is with "すげえラーメン" | 0 `uses` after, and `receding` with strength 4.00 |
| "エモい" before, and "あーエモい" after | "エモい" is `steady`, as it is with "ああエモい" | 0 `uses` after, and `receding` with 4.00 |
| "すげー" before, and "すげーラーメン" after | "すげー" is `steady`, and `/trending` shows "ラーメン" | "すげー" is `receding` with 4.00. The list has "す げ ーラーメン", with "ーラーメン" in `related` |

### Bug 2. Korean chat letters are fused into syllables that nobody wrote
Korean chat writes laughing and crying as lone letters, as in "ㅋㅋㅠㅠ". Where a consonant comes
before a vowel, the two are counted as one syllable. That's more than ignoring a letter's style, since
it can make another word.

| s1 to s16 have "안녕" before, and after | Right answer | The program's |
|-|-|-|
| "ㅎㅠ" (U+314E U+3160) | "휴" (U+D734, "phew") has no uses | It has 16, and `/trending` lists it with 4.00. `/passages` for "휴" lists a passage whose whole text is "ㅎㅠ" |
| "ㅋㅠ" (U+314B U+3160) | "큐" (U+D050, "cue") has no uses | It has 16, and is listed with 4.00 |
| "ㅋㅋㅠㅠ" | The list shows those four letters | It shows "ᄏ큐ᅲ" (U+110F U+D050 U+1172). The count is right |

### For the owner to decide
Each of these was seen, and could hurt a user, but may be what's wanted.
1. **A shared footer makes new text a copy.** Three sources have "He has rizz", "Such big rizz" and "No
   rizz today", each above the line "Sent from my phone, so please excuse any typos and the short
   reply". The last two are copies, so "rizz" has 1 source. That follows README.md's rule, but nothing
   tells collectors to take footers off.
2. **Posting again doesn't mend a mistyped year.** If a passage from 2024 is sent as 2014, the one with
   the right date is a copy for good, and the region's `first_use` is in 2014. README.md says that a
   passage can't be corrected.
3. **A collector can open a rare phrase to every guest.** One source has "Mara left". Once a collector
   posts it under two made-up sources, anyone can count it. README.md only says what the collector learns.
4. **German quotes make one source two.** „Die Zeit“ is stored as `„die zeit"`, and isn't `"Die Zeit"`.
   In place of "ipek" and "İPEK" above, they make "mid" `spreading`. Nor do « » match `"`, or "ＮＨＫ"
   "NHK". NOTES.md lists the marks that are read alike, but README.md just says "quotes and dashes".
5. **Some neighbors can't be asked for as they're spelled.** In "น้ำ", the neighbor of "น้" is sent as
   U+0E4D U+0E32, and `/counts` for that gives 0 `uses` of "า". The neighbor "'tis" is read as "tis".
   The ticket only asked for this of `term` and `forms`.
6. **More spellings that make a word `receding`,** if 16 sources take them up: "don´t" (U+00B4) for
   "don't", the Thai "ทำ" typed with U+0E4D U+0E32, which looks the same, and "l'incel" for "un incel".
   Also, "rizz's" has no use of "rizz", and "ｗｅｂ３．０" has one of "web3" but none of "web3.0".
7. **One Greek letter makes a semicolon end a sentence.** "5 μm no; cap" has no use of "no cap", though
   it has one if the μ is the micro sign, U+00B5. The face "(´・ω・`)" does the same. That's as NOTES.md has it.
8. **A busy server refuses a good question with 500.** With 400,000 passages on four cores, 60 counts
   or timelines of the commonest word at once gave 3 `over_cpu`, with `x-should-retry: false`, even to a
   researcher. With 16 at once, none failed. It looks like the server library's way of holding callers off.
9. **A guest can make the load that shows a rare phrase.** With one source's phrase in 50,000 of 100,000
   passages, 60 refusals at once took 0.34 to 0.54 s, and 0.25 to 0.28 s for an unused phrase, in four
   trials of each. README.md names this gap. It bears on the first review's bug 2.

### What was tried, and found right
- `/trending` on 400,000 passages: four lists at once, twelve whose callers hung up, and lists among 90
  guests' counts, reports and appends. A researcher who was demoted or logged out while waiting got
  401. A stop while busy gave 503, and lists were answered again after the restart.
- A table file that's missing or cut short stops the start. One that's damaged, or cut while in use,
  gave 500 `damaged` and no wrong count. A folder that's replaced while in use refuses appends, and one
  that's reached through a link works and refuses a second server.
- With files held to 3 MB, as on a full disk, appends got 507 until there was room, and a restart had
  just the accepted ones.
- A retry with an `Idempotency-Key` after a new login, a promotion or a demotion adds nothing. Paging
  while older passages arrive skips and repeats none of those that were there.
- A guest's allowance holds against tokens, `HEAD` and `X-Forwarded-For`. A malformed `Authorization`
  counts as none, and `/passages/:id` doesn't tell a guest or a collector which ids exist.
- README.md's steps for counting again, on both older folders in fixtures/, and for adding an admin
  after the last one leaves.
- Broken JSON and control characters, terms of 20,000 letters, and about 70 more odd texts. With 8
  million Thai or Chinese characters, the neighbors of a common one took 1 s.
