// Compares the corpus with a plain model, which keeps the passages in a list and works everything
// out again for each question. The model calls none of the code that it checks.
import ./timeline

// There are few of each, so that passages often share runs, days and sources.
type Word = ha | no | cap
type Line = List<Word> where 1 <= it.size <= 8
type Lines = List<Line> where 1 <= it.size <= 3
type Day = Int where 1 <= it <= 4
type Name = a | b

// `borrowed` puts an earlier draft's lines before its own, since chance would make few copies.
data Draft { day: Day, source: Name, region: Name, genre: Name, lines: Lines, borrowed: u8? }
type Drafts = List<Draft> where it.size <= 8
type Phrase = List<Word> where 1 <= it.size <= 3

fn lines_of(drafts: [Draft], at: Int) -> List<Line> {
  borrowed = drafts[at].borrowed else return drafts[at].lines
  if at == 0 { drafts[at].lines } else { lines_of(drafts, borrowed % at) + drafts[at].lines }
}

fn january(day: Day) -> Date { Date { year: 2024, month: 1, day } }

fn corpus_of(drafts: [Draft]) -> Corpus {
  var corpus = Corpus()
  for at, draft in drafts {
    passage = Passage {
      date: january(draft.day),
      source: draft.source.name,
      region: draft.region.name,
      genre: draft.genre.name,
      text: lines_of(drafts, at).map(line => line.map(word => word.name).join(" ")).join(". "),
    }

    _ = corpus.append("ann", Counted(passage))
  }

  corpus
}

fn windows(line: [Word], size: Int) -> List<List<Word>> {
  List.filled_by(max(line.size - size + 1, 0), start => copy line[start..start + size])
}

fn model_runs(drafts: [Draft], at: Int) -> List<List<Word>> {
  windows(lines_of(drafts, at).flat_map(line => line), 5)
}

fn model_is_copy(drafts: [Draft], at: Int) -> Bool {
  var earlier = Set<List<Word>>()
  for other, draft in drafts {
    if (draft.day, other) < (drafts[at].day, at) { earlier.extend(model_runs(drafts, other)) }
  }

  own = Set.of(model_runs(drafts, at))
  2 * own.intersection(earlier).size > own.size
}

test "the same passages are copies as in the model" (drafts: Drafts) {
  corpus = corpus_of(drafts)
  for at, draft in drafts {
    expect corpus.is_copy((january(draft.day), at + 1)) == model_is_copy(drafts, at)
  }
}

test "a slice has the same counts as in the model" (
  drafts: Drafts,
  phrase: Phrase,
  days: (Day, Day),
  region: Name?,
  genre: Name?,
) {
  (first, last) = (min(days.0, days.1), max(days.0, days.1))
  var uses = 0, size = 0, copied_uses = 0, users = Set<Name>(), sampled = Set<Name>()
  for at, draft in drafts {
    if not (first <= draft.day <= last) { continue }
    if (region else draft.region) != draft.region or (genre else draft.genre) != draft.genre {
      continue
    }

    lines = lines_of(drafts, at)
    found = lines.sum(line => windows(line, phrase.size).count(window => window == phrase))
    if model_is_copy(drafts, at) {
      copied_uses += found
    } else {
      uses += found
      size += lines.sum(line => line.size)
      _ = sampled.add(draft.source)
      if found > 0 { _ = users.add(draft.source) }
    }
  }

  slice = Slice {
    period: Period { from: january(first), to: january(last) },
    region: region.map(name => "{name}"),
    genre: genre.map(name => "{name}"),
  }

  term = Term { words: phrase.map(word => "{word}") }
  measured = usage.measure(corpus_of(drafts).observe(term, slice))
  expect (measured.uses, measured.words, measured.copied_uses) == (uses, size, copied_uses)
  expect (measured.sources, measured.sampled_sources) == (users.size, sampled.size)
}

// The proofs start from a list of observations. This starts from the tables, as requests do.
test "adjoining slices add up, and each is what the timeline shows" (
  drafts: Drafts,
  phrase: Phrase,
) {
  (corpus, term) = (corpus_of(drafts), Term { words: phrase.map(word => "{word}") })
  whole = Period { from: january(1), to: january(4) }
  days = whole.divide(:day) else panic("four days are within the limit")
  observations = corpus.observe(term, Slice { period: whole })
  parts = days.map(period => usage.measure(corpus.observe(term, Slice { period })))
  expect timeline.points(observations, days).map(point => point.usage) == parts

  total = usage.measure(observations)
  expect parts.sum(it => it.uses) == total.uses
  expect parts.sum(it => it.words) == total.words
  expect parts.sum(it => it.copied_uses) == total.copied_uses
}
