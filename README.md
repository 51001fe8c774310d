# How New Words Spread

This is an HTTP service for linguists who want to know which new words are catching on, and where.
Collectors send it dated passages, each tagged with its source, region and genre. It counts every word
and every phrase of up to three words, and discounts passages that copy earlier ones. Researchers can
then ask which terms are spreading. A term only spreads when more sources take it up, so one source
that repeats itself doesn't count as a trend. Guests can get counts, but can't read the passages.

The counting and the trends are proved to follow their rules. How text is split into words is only
tested. "What's proved, and what's only tested" has the details.

## Finding a new word

This example goes from an empty data folder to a spreading word. Build the server and start it. The
two settings make its first admin, who can use every route.

    stet build
    ADMIN_NAME=head ADMIN_PASSWORD='a long password' tmp/main

It listens on `HOST` and `PORT` (127.0.0.1:8080), and keeps its data in the folder `DATA` (data/). In
another shell, log in, and define two commands that post a passage and ask a question.

    TOKEN=$(curl -s 127.0.0.1:8080/login --json '{"name": "head", "password": "a long password"}' |
      sed 's/.*"token":"\([^"]*\)".*/\1/')
    ask() { curl -s -w '\n' "127.0.0.1:8080/$1" -H "Authorization: Bearer $TOKEN"; }
    post() {
      printf '{"date": "%s", "source": "%s", "region": "%s", "genre": "chat", "text": "%s"}' "$@" |
        curl -s -w '\n' 127.0.0.1:8080/passages -H "Authorization: Bearer $TOKEN" --json @-
    }

Post a small corpus. Sixteen blogs write "charm" in 2023 and "rizz" in 2024, first in the north.

    for i in $(seq 1 13); do
      post 2023-05-01 "blog $i" north 'Such charm!'
      post 2024-03-01 "blog $i" north 'Such rizz!'
    done
    for i in 14 15 16; do
      post 2023-05-01 "blog $i" south 'Real charm!'
      post 2024-09-01 "blog $i" south 'Real rizz!'
    done

Each passage gets a receipt, and the first is this one.

    {"id": 1, "words": 2, "is_copy": false}

Now ask which terms spread at the start of 2024. The replies here have spaces and line breaks added.

    ask 'trending?split=2024-01-01'

    {"total": 1, "terms": [{"term": "rizz", "trend": "spreading", "strength": 4.00,
      "before": {"uses": 0, "words": 32, "per_million": 0.000, "copied_uses": 0,
        "sources": 0, "sampled_sources": 16, "evenness": null, "top_source_share": null},
      "after": {"uses": 16, "words": 32, "per_million": 500000.000, "copied_uses": 0,
        "sources": 16, "sampled_sources": 16, "evenness": 1.0000, "top_source_share": 0.0625},
      "related": ["such rizz"]}]}

So "rizz" went from none of the 16 sources to all of them. Follow an entry up with its `term`, as it's
spelled there.

    ask 'timeline?term=rizz&by=month'           # When did it take off?
    ask 'regions?term=rizz'                     # Where was it first?
    ask 'neighbors?term=rizz&split=2024-01-01'  # Which words stand next to it?
    ask 'passages?term=rizz&from=2024-01-01'    # Is it a new word, or a name in the news?

Strength is a guide, and not a probability. The list tries every term, so in a large corpus a few
reach the default of 3.5 by chance, and a lower `min_strength` lets in much more chance. In 400,000
passages of random words, chance alone made under 10 entries at 3.5, and about 6,000 at 2.

## Counting a term's forms together

Send `term` up to ten times, once for each inflection or spelling. A use of any form is a use of the
term, so forms that are too thin alone can have a trend together. This goes on from the example above,
and each of the three forms has just one source.

    post 2024-10-01 'blog 1' north 'Yeet!'
    post 2024-10-01 'blog 2' north 'Yeeted!'
    post 2024-10-01 'blog 3' north 'Yeeting!'
    ask 'spread?term=yeet&term=yeeted&term=yeeting&split=2024-01-01'

After the three receipts comes this reply.

    {"term": "yeet", "forms": ["yeet", "yeeted", "yeeting"], "trend": "spreading", "strength": 1.65,
      "before": {"uses": 0, "words": 32, "per_million": 0.000, "copied_uses": 0,
        "sources": 0, "sampled_sources": 16, "evenness": null, "top_source_share": null},
      "after": {"uses": 3, "words": 35, "per_million": 85714.286, "copied_uses": 0,
        "sources": 3, "sampled_sources": 16, "evenness": 0.2571, "top_source_share": 0.3333}}

Forms that are read as the same words count once. A reply only has `forms` if that leaves several, in
the order that they were first sent, and its `term` is the first. Both are spelled so that they can be
asked for again. One form can't contain another as whole words in a row, as "big rizz" does "rizz",
and such a term gets 400.

## Letting other people in

Anyone can join, and is a guest until an admin gives them a role. A collector adds passages, and a
researcher reads them and gets the reports. A guest needs no account to ask for a count.

    curl 127.0.0.1:8080/join --json '{"name": "ann", "password": "another long password"}'
    curl -X PUT 127.0.0.1:8080/members/ann/role -H "Authorization: Bearer $TOKEN" \
      --json '{"role": "researcher"}'
    curl '127.0.0.1:8080/counts?term=rizz'

## Routes

| Route | Who | What it does |
|-|-|-|
| `POST /passages` | collector | Appends a passage of up to 20,000 bytes, dated 1400-01-01 or later. Send an `Idempotency-Key` header to make a retry safe |
| `GET /counts` | anyone | The term's usage. A rare phrase takes a researcher's token (see below) |
| `GET /timeline` | researcher | Usage, trend and strength for each period. `by` is `day`, `week`, `month` (the default) or `year` |
| `GET /spread` | researcher | Usage before the date `split` and from it on, and the trend between the two, with its strength |
| `GET /trending` | researcher | The terms whose spread at `split` has the `trend` (`spreading`, or else `receding`) and at least `min_strength` (3.5). That's 2 or more, with up to two decimals. It sends the first `limit` (50) entries, and the `total` of them |
| `GET /regions` | researcher | Regions in the order that they took the term up, which is when `min_sources` (2) had used it |
| `GET /neighbors` | researcher | The `limit` (50) words just left or right of the term whose share of its uses changed most at `split` |
| `GET /passages` | researcher | The passages that use the term, `limit` (50) at a time. Pass a page's `next` as `after` |
| `GET /passages/:id` | researcher | One passage |
| `PUT /members/:name/role` | admin | Makes anyone else, even another admin, a `guest`, `collector`, `researcher` or `admin`, from their next request |
| `POST /join`, `/login`, `/logout`, `DELETE /me`, `GET /healthz` | | Accounts, and a readiness check |

The routes about a term take `term`, once for each form, and can be narrowed to a slice by `from` and
`to` (both included), `region` and `genre`. `/trending` takes a slice and no term, and lists each form
by itself. On these seven routes, any other name in the query gets 400, even if its value is empty,
and `field` has the first such name. A caller who isn't allowed on the route gets 401 or 403 instead.

| Usage | Means |
|-|-|
| `uses`, `words`, `per_million` | The term's uses, the slice's words, and the rate. It's null if the slice has no text |
| `sources`, `sampled_sources` | How many sources use the term, and how many have text in the slice |
| `evenness` | 1 minus Gries's DP. It's 1 if all sources use the term at the same rate, and near 0 if its uses are all in a small part of the text. It's null with no uses, or with only one sampled source |
| `top_source_share` | The share of the uses that come from the source with the most |
| `copied_uses` | Uses in copies, which the numbers above leave out |

| Trend | Means |
|-|-|
| `spreading` | More sources use it, and at least two. They're also a larger share of those sampled, and either they or their uses have grown faster than the text. For uses, the rate must also be higher with any one source's text left out of both periods, and equal isn't higher |
| `receding` | The reverse, down to any number of sources |
| `repeating` | The same number of sources use it, at a higher rate |
| `steady` | The same number use it, at no higher a rate |
| `unclear` | Anything else, as when a period has no text |

In a timeline, a period's trend is since the latest earlier period of that timeline that has text
outside copies.

A trend's `strength` says how far its sources lean toward one period. For `spreading`, it's
(b − np) / √(np(1 − p)), rounded down to two decimals, or 0 if that's negative:
- b is the later period's `sources`, and n is both periods' added together.
- p is the largest of one half, the later period's share of both periods' `words`, and its share of
  their `sampled_sources` added together.

For `receding` the periods change places, and for other trends it's null. It's never more than √b, so
a term needs 13 sources to reach 3.5, and 4 to reach 2.

`/trending` goes down the qualifying terms by strength, then those with more words first, then by
spelling in code points. A term that contains an earlier entry's term, or is contained in it, as whole
words in a row, belongs to the first such entry. Any other gets an entry of its own. An entry's
`related` has the first 20 terms that belong to it.

NOTES.md has the rules for words, sentences, names and copies.

## What's proved, and what's only tested

`stet prove` shows that a proved rule holds for every input. A tested one has only been tried on some.

These are proved of the functions that store a passage and work the numbers out:
- **Storing.** Appending stores a passage's tags, its number of words, and each use of a phrase of
  up to three words, once. A use lies within one sentence, so none is counted across a boundary.
- **Copies.** A passage is a copy just when over half of its distinct five-word runs are in earlier
  passages, in whatever order they arrived. Copies add nothing to `uses`, `words`, `sources` or
  `sampled_sources`.
- **Slices.** A query gets each stored passage of its slice once, and no other, with the counts that
  were stored. So the `uses`, `words` and `copied_uses` of two adjoining periods add up to those of
  both together.
- **Forms.** In every slice, a term's `uses` are the sum of those that its forms get alone. No form
  comes twice or contains another, so at most one of them begins at any place in a sentence.
- **Rates.** A slice's rate is its uses per million of its own words, to the nearest thousandth.
- **Periods.** A timeline's periods adjoin. Each one, and each half of a spread, is measured from
  just the passages that are dated in it, and a timeline's periods add up to all of its passages.
- **Trends.** Every trend follows the table under "Routes". In a timeline, a period is compared with
  the latest earlier one that has text outside copies.
- **Spreading.** A spreading term has more sources than before, so its old users and their copiers
  can't make it spread. If its sources haven't grown faster than the text, its rate has to be higher
  whichever source is left out. If they have, one new user can be enough. Sampling more sources can
  make it spread too, unless every source in the earlier period already used it.
- **Strength.** A spread's strength, and each period's in a timeline, is the formula above, rounded
  down exactly, for the two periods that its trend compares. It's null for other trends.
- **Finding what moved.** The search behind `/trending` picks just the terms whose spread has the
  wanted trend and at least `min_strength`, and gives each its spread's strength. Making the list from
  those is only tested. Each spelling in the list is checked on every call, and a term that couldn't
  be asked for again would be left out.
- **Neighbors.** The totals that neighbors are measured against are the same `uses` and `words` that
  `/counts` gives. Which neighbors are listed, and their own numbers, are only tested.
- **Guests' counts.** The numbers from `/counts` depend only on passages' tags, dates, sizes and
  overlap with earlier ones, and on their uses of the forms that were named.
- **Rare phrases.** A phrase of several words is rare if under three sources use it outside copies.
  `/counts` withholds a term just when one of its forms is rare and the caller is neither a researcher
  nor an admin, whatever the slice and the other forms. That doesn't keep the phrase secret. A guest
  may work it out from other counts, or from a busy server's timing (see "What a guest can learn").

These are proved of every route. All but the first are also checked at each change:
- A stored passage's text is only read for a researcher or an admin.
- Only a collector or an admin adds a passage, and none is changed or removed.
- A stored passage's tags, size and counts never change. A copy stays a copy, and a passage only
  becomes one in a change that adds a passage.
- The passage that's recorded as the first with a run of words is only replaced by a new, earlier one.

That no change of roles leaves the service without an admin is checked at each change, and tested
with admins who demote each other at once. It isn't proved.

The proofs stop at these points:
- They take sentences and words as `words.split` finds them, and which of those are only a third of
  a word in a run as `words.is_fragment` does. They take two sources to be independent whenever
  their stored names differ.
- Phrases and runs are stored by a 128-bit hash. Two that shared one would be counted as the same,
  and the claims about uses leave that case out.
- That the counts and copies match the text is proved of `Corpus.append`, starting from an empty
  corpus. Nothing else writes to the tables today, but another function that did would need that
  proof too. Nothing checks it of a saved corpus, such as one that was counted by older rules.
- They cover calls that return, and take the store's word for what its tables do.

The rest is only tested:
- The totals, trends and strengths that each route sends are compared with a plain model, by date,
  region and genre, for one form and for several. So are the passages that are listed, and each
  neighbor's uses, rate and share.
- The order of regions is compared with a plain model too, and periods with the calendar. A test shows
  that copies change nothing about a region but its `copied_uses`.
- Tests cover the rest of `/trending`, which cuts the slice at `split`, finds each term's words and a
  spelling for them, and puts the entries in order. They check that an entry's `before` and `after` are
  those of `/spread`, and that a list is of one moment while collectors append.
- Tests cover finding sentences and words, reading a question, and the spelling of tags and of a
  reply's `term` and `forms`. They check that the order of the forms changes nothing else.
- Tests cover evenness, `top_source_share`, the order of neighbors, and the `is_copy` that's sent with
  a receipt or a passage.
- Tests check that valid requests are accepted, that each route lets in the right roles and takes just
  its own names in a query, and that guests learn nothing from the other routes or from a refusal's
  wording.
- A test on a simulated clock checks that a refusal's wait ends at the same moment whatever its check
  took. Real times are only measured by hand (see "Timing a refusal").
- Tests check that passages from before 1400 are refused, that earlier releases' data opens with
  today's spelling of its tags, and that an accepted passage survives crashes and disk faults.

## Limits

- A passage can't be corrected or withdrawn, so a mistyped date or source stays in the counts. If one
  that the first release accepted is dated so early that a timeline has over 10,000 periods, give
  that timeline a `from`.
- The server never counts stored passages again. "Which passages need counting again" says when that
  matters.
- The server makes two `/trending` lists at a time. Others wait their turn, for up to ten minutes.
- A trend compares all sampled sources, even those that were sampled in only one period. So adding
  sources that always used a term can make it look as if it's spreading.
- A passage is a copy if over half of its distinct five-word runs are in earlier passages, and then
  counts for nothing but `copied_uses`. One changed word spoils five runs, so a reprint that changes
  every tenth word counts in full.
- A footer that passages share, such as "Sent from my phone, so please excuse any typos", can make short
  new passages copies. So collectors should take footers off.
- "Earlier" goes by date, and by arrival only within a day. So an old passage that arrives late can
  turn a newer one into a copy, lower counts that were already reported, and close a phrase to guests.
- Sources are independent unless their names are read alike. Nothing knows that "Ann's blog" and "Anns
  blog" have one owner, and the two can make a term spread.
- Names ignore case and extra spaces, but only the quotes and dashes that NOTES.md lists are read alike.
  „ “, « » and full-width letters make another source, so „Die Zeit“ isn't "Die Zeit", and ＮＨＫ isn't NHK.
- "l'incel" and "rizz's" are words of their own, and aren't uses of "incel" or "rizz". Send them as
  forms to count them too.
- Each character of Chinese or Thai is a word, so a term in those has at most three characters, not
  counting marks.
- I is always the capital of i, and ı is a letter of its own. So the Turkish "Işık" isn't "ışık", as a
  word or as a name. Send both as a term's forms, and type such names in lower case.
- A collector can open a rare phrase to every guest, by posting it under sources that they make up.
- A busy server may refuse a good question. On 400,000 passages, a few of 60 simultaneous questions got
  500 `over_cpu`.
- Guests' load is only capped by each address's allowance. Its 600 counts at once can keep a large
  corpus's server busy for half a minute, and with little memory a researcher's report may fail.
- A journal that's cut short after a crash opens without its lost passages, and gives their ids out
  again. So check any copy of the data folder that wasn't made after a clean stop.
- An account has one role, so only an admin can both collect and research.
- An admin can't change their own role, and has no other say over an account than its role. The last
  admin may delete their own account. To add another then, start with a new `ADMIN_NAME`.

## What a guest can learn

A guest can count any single word. They can count a term of two or three words only if at least three
sources use it outside copies, anywhere in the corpus. Otherwise they get a 403, which is the same
whether none, one or two use it. A collector is a guest here, and a researcher or an admin who sends
their token gets every count. Each address gets 600 requests at once and 3,600 an hour, whoever sends
them and whether or not they're refused. In scripts without spaces each character is a word, so the
rule for phrases covers any term of two or three characters.

A guest can count several forms together only if they could count each alone. Otherwise they get the
same 403, even if three sources use the forms between them. Ten forms are still one request.

A guest can still learn:
- Which words a slice has, and how often. If a passage is alone in its day, region and genre, trying
  a dictionary gives all of its words, and a short one can often be guessed from those.
- Whether the same sources use two words, from their `sources` apart and together. So starting from a
  word that only one source uses, they can find that source's other words in a slice, but not its name.
- Whether three sources use a phrase, and if they do, its count in any slice. So the common phrases
  of such a passage can be found too, and one that's made only of those can be pieced together.
- How many words and sources a slice has, and from asking again, what has been added since.
- About how many passages there are, from how long a refusal takes.

For each phrase among the forms, a refusal is held for a millisecond, and a microsecond more for each
passage in the corpus. The check is done within that time, so on an idle server a phrase that one or
two sources use is refused as fast as one that nobody used. Hanging up doesn't shorten it. But the
check is still more work the more passages have the phrase, and timing can show that in two ways:
- If the check outlasts the hold, the refusal is late. That takes a busy server, a disk that has to
  be waited for, or a machine that's over twice as slow as the one under "Size".
- Other requests may wait a little while the check runs.

A guest can send those other requests, or make the server busy, within their allowance. Either way it
shows most for a phrase that's in very many passages, such as a signature. A count that's answered
isn't held, and takes longer the more its forms are used anywhere in the corpus.

A collector can learn more by adding passages. Posting a phrase under two new sources shows whether
any other has used it, and a receipt's `is_copy` confirms a guess at five words in a row.

## Size

A query walks every passage in its slice. With 400,000 passages and 8 million words, one over the
whole corpus took 0.1 to 0.4 s, and the neighbors of the commonest word took 3 to 5 s. The server
used 270 MB of memory and 1.1 GB of disk. Each such query holds about 70 MB while it runs, and 590
guests' counts at once took the server to 800 MB. A few requests then ran out of memory under a limit
of 1 GB, and none did under 2 GB. Refusing a rare phrase takes 0.4 s at that size, and 4 s if all
of ten forms are phrases. The ten commonest words together took up to about twice as long as the
commonest alone, and no more memory to speak of.

`/trending` walks every stored count, however small its slice. At that size the default list took 9
to 14 s with the server under 300 MB, and about 30 s while collectors appended as fast as they could.
Appends and counts were answered meanwhile. A corpus that was made so that 2 million terms qualify at
`min_strength=2` took the server to 1 GB, which is about all that one list may use.

## Looking after a server

### Upgrading

A folder that an earlier release wrote opens as it is, and its tags get plain quotes and dashes, and i
for İ. That release can't open it afterward, so take a copy first if you may want to go back.

### Counting a corpus again

To count a corpus again by newer rules, start a second server on an empty `DATA` folder. As an
admin, get `/passages/1`, `/passages/2` and so on from the first until one is 404, and post each to
the second in that order, without its `id` and `is_copy`. Accounts have to be made again. A stored
passage that's dated before 1400 will be refused, so correct its date or leave it out. So will one
that has no words by today's rules, such as one of only ʼ or stretch marks.

### Which passages need counting again

Names never do, and nor does text that's plain ASCII, except as a copy of a passage that does.

The rules for words last changed on 2027-01-09. A passage that was stored before that change needs it
if its text has any of these:
- İ, or i or I with a dot above (U+0307).
- ʼ (U+02BC) or ŉ.
- The Arabic stretch mark (U+0640), or a ligature of it and a vowel.
- Katakana after a ー or ｰ that doesn't follow katakana, as in "すげーラーメン".
- Any lone Korean letter, full-width or half-width, even where none was fused, as in "ㅋㅋ".

Until then its counts are of the words that the older rules found, and questions are read by today's.
So a stored "İyi" is no use of "İyi" or "iyi", a stored "ㅋㅋ" is none of "ㅋㅋ", and a stored "ㅎㅠ" is
still one of "휴". As new passages arrive, such a term can seem to spread or recede. The passage's number
of words may be wrong too, and a new copy of it may not be found.

One that was stored before 2027-01-08 needs it if it isn't plain ASCII. It may have phrases across a
sentence's end, or be wrongly marked as a copy, and a new copy of one in Thai, Lao, Khmer, Burmese or
Japanese isn't found.

In both cases, `/trending` may leave out a term that only the older rules found in a passage.

### Timing a refusal

To check that a refusal's speed shows nothing on your machine, run this while it's idle. It prints how
much later a used phrase was refused in each trial, and fails unless most are within 0.05 ms.

    PROGRAM=tmp/main DATA=$(mktemp -d) PORT=8391 URL=http://127.0.0.1:8391 stet run slow/refusal_time.stet
