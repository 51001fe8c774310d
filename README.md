# How New Words Spread

An HTTP service that counts words and phrases of up to three words in dated passages. It discounts
passages that copy earlier ones, and tells broad adoption from one source repeating itself.

## Running it

    stet build
    ADMIN_NAME=head ADMIN_PASSWORD='a long password' tmp/main

It listens on `HOST` and `PORT` (127.0.0.1:8080), and keeps its data in the folder `DATA` (data/).

    TOKEN=$(curl -s 127.0.0.1:8080/login --json '{"name": "head", "password": "a long password"}' |
      sed 's/.*"token":"\([^"]*\)".*/\1/')
    curl 127.0.0.1:8080/passages -H "Authorization: Bearer $TOKEN" --json '{"date": "2024-01-05",
      "source": "Campus Blog", "region": "North", "genre": "blog", "text": "No cap, he has rizz."}'
    curl '127.0.0.1:8080/counts?term=no+cap'
    curl '127.0.0.1:8080/timeline?term=rizz&by=year' -H "Authorization: Bearer $TOKEN"

Anyone can join, and is a guest until an admin gives them a role. An admin can use every route.

    curl 127.0.0.1:8080/join --json '{"name": "ann", "password": "another long password"}'
    curl -X PUT 127.0.0.1:8080/members/ann/role -H "Authorization: Bearer $TOKEN" \
      --json '{"role": "researcher"}'

## Routes

| Route | Who | What it does |
|-|-|-|
| `POST /passages` | collector | Appends a passage of up to 20,000 bytes. Send an `Idempotency-Key` header to make a retry safe |
| `GET /counts` | anyone | The term's usage |
| `GET /timeline` | researcher | Usage and trend for each period. `by` is `day`, `week`, `month` (the default) or `year` |
| `GET /spread` | researcher | Usage before the date `split` and from it on, and the trend between the two |
| `GET /regions` | researcher | Regions in the order that they took the term up, which is when `min_sources` (2) had used it |
| `GET /neighbors` | researcher | The `limit` (50) words just left or right of the term whose share of its uses changed most at `split` |
| `GET /passages` | researcher | The passages that use the term, `limit` (50) at a time. Pass a page's `next` as `after` |
| `GET /passages/:id` | researcher | One passage |
| `PUT /members/:name/role` | admin | Makes someone a `guest`, `collector`, `researcher` or `admin` |
| `POST /join`, `/login`, `/logout`, `DELETE /me`, `GET /healthz` | | Accounts, and a readiness check |

The routes about a term take `term`, and can be narrowed to a slice by `from` and `to` (both
included), `region` and `genre`.

| Usage | Means |
|-|-|
| `uses`, `words`, `per_million` | The term's uses, the slice's words, and the rate. It's null if the slice has no text |
| `sources`, `sampled_sources` | How many sources use the term, and how many have text in the slice |
| `evenness` | 1 minus Gries's DP. It's 1 if all sources use the term at the same rate, and near 0 if its uses are all in a small part of the text. It's null with no uses, or with only one sampled source |
| `top_source_share` | The share of the uses that come from the source with the most |
| `copied_uses` | Uses in copies, which the numbers above leave out |

| Trend | Means |
|-|-|
| `spreading` | More sources use it, and at least two. They're also a larger share of those sampled, and either they or their uses have grown faster than the text |
| `receding` | The reverse, down to any number of sources |
| `repeating` | The same number of sources use it, at a higher rate |
| `steady` | The same number use it, at no higher a rate |
| `unclear` | Anything else, as when a period has no text |

NOTES.md has the rules for words, sentences and copies.

## What's proved, and what isn't

These are proved of the functions that work the numbers out:
- However a list of passages is cut in two, the parts' uses and words add up to the whole's. A
  timeline's periods adjoin, and their uses and words add up to its total.
- A rate is the uses in those passages over the words in the same passages, to the nearest
  thousandth. Passages marked as copies add nothing to uses, words or `sources`.
- A term is called spreading only if more sources use it. Its old users and copies can never make
  it so, whatever they write.
- Each phrase that's counted lies within one of the sentences that were found.

These are proved of the whole server:
- Only a researcher or an admin can have a stored passage opened.
- No route changes or removes a passage.

Checked on every change: only a collector or an admin adds a passage, its tags and size stay as
they are, and a copy stays a copy.

Only tested:
- Against a plain model: finding copies, finding a slice's passages and their uses, and the order of
  regions.
- Finding sentences and words, which period of a timeline a passage falls in, `sampled_sources`,
  evenness, neighbors and the other trends.
- What the routes send, and that guests learn only counts.
- That an accepted passage survives crashes and disk faults.

## Size

A query walks every passage in its slice. With 400,000 passages and 8 million words, one over the
whole corpus took 0.1 to 0.4 s, and the neighbors of the commonest word took 3 s. The server used
270 MB of memory and 1.1 GB of disk.
