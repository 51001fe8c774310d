// A plain model, which keeps the passages in a list and works everything out again for each
// question. It calls none of the code that it checks.
import time { Date }

// There are few of each, so that passages often share runs, days and sources.
pub type Word = ha | no | cap
pub type Line = List<Word> where 1 <= it.size <= 8
pub type Lines = List<Line> where 1 <= it.size <= 3
pub type Day = Int where 1 <= it <= 4
pub type Name = a | b
pub type Source = a | b | c | d

// `borrowed` puts an earlier draft's lines before its own, since chance would make few copies.
pub data Draft { day: Day, source: Source, region: Name, genre: Name, lines: Lines, borrowed: u8? }
pub type Drafts = List<Draft> where it.size <= 8
pub type Phrase = List<Word> where 1 <= it.size <= 3
pub type Phrases = List<Phrase> where 1 <= it.size <= 10

fn lines_of(drafts: [Draft], at: Int) -> List<Line> {
  borrowed = drafts[at].borrowed else return drafts[at].lines
  if at == 0 { drafts[at].lines } else { lines_of(drafts, borrowed % at) + drafts[at].lines }
}

pub fn text_of(drafts: [Draft], at: Int) -> Text {
  lines_of(drafts, at).map(line => line.map(word => word.name).join(" ")).join(". ")
}

pub fn spelling(phrase: [Word]) -> Text { phrase.map(word => word.name).join(" ") }

// The forms of the term that has these values, or none if one of them contains another.
pub fn forms_of(sent: [List<Word>]) -> List<List<Word>>? {
  is_nested = sent.any(a => sent.any(b => a != b and contains(spelling(a), spelling(b))))
  if is_nested { none } else { Set.of(sent).keys() }
}

// Makes a term of the phrases, leaving out each that can't go with those before it.
pub fn term_of(phrases: [Phrase]) -> List<List<Word>> {
  var forms = List<List<Word>>()
  for phrase in phrases { forms = forms_of(forms + [phrase]) else continue }
  forms
}

pub fn january(day: time.Day) -> Date { Date { year: 2024, month: 1, day } }

fn windows(line: [Word], size: Int) -> List<List<Word>> {
  List.filled_by(max(line.size - size + 1, 0), start => copy line[start..start + size])
}

fn runs_of(drafts: [Draft], at: Int) -> List<List<Word>> {
  windows(lines_of(drafts, at).flat_map(line => line), 5)
}

pub fn is_copy(drafts: [Draft], at: Int) -> Bool {
  var earlier = Set<List<Word>>()
  for other, draft in drafts {
    if (draft.day, other) < (drafts[at].day, at) { earlier.extend(runs_of(drafts, other)) }
  }

  own = Set.of(runs_of(drafts, at))
  2 * own.intersection(earlier).size > own.size
}

pub data Scope { first: Int, last: Int, region: Name?, genre: Name? }

// The indexes of the drafts that are in the scope, oldest first.
pub fn within(drafts: [Draft], scope: Scope) -> List<Int> {
  found = List.filled_by(drafts.size, at => at).filter(at => {
    Draft { day, region, genre, .. } = drafts[at]
    scope.first <= day <= scope.last
      and (scope.region else region) == region
      and (scope.genre else genre) == genre
  })

  found.sorted_by(at => drafts[at].day)
}

// A use of any form is a use of the term.
pub fn uses_in(drafts: [Draft], at: Int, forms: [List<Word>]) -> Int {
  lines_of(drafts, at).sum(line => {
    [1, 2, 3, 4].sum(size => windows(line, size).count(window => forms.has(window)))
  })
}

pub data Totals { uses: Int, words: Int, copied_uses: Int, sources: Int, sampled_sources: Int }

pub fn totals(drafts: [Draft], forms: [List<Word>], scope: Scope) -> Totals {
  copied = within(drafts, scope).filter(at => is_copy(drafts, at))
  Totals {
    ..totals_of(originals(drafts, forms, scope)),
    copied_uses: copied.sum(at => uses_in(drafts, at, forms)),
  }
}

pub fn may_guest_count(drafts: [Draft], forms: [List<Word>]) -> Bool {
  everything = Scope { first: 1, last: 4, region: none, genre: none }
  forms.all(form => form.size == 1 or totals(drafts, [form], everything).sources >= 3)
}

// A passage that isn't a copy.
pub data Original { source: Text, uses: Int, words: Int }

pub fn originals(drafts: [Draft], forms: [List<Word>], scope: Scope) -> List<Original> {
  within(drafts, scope).filter(at => not is_copy(drafts, at)).map(at => Original {
    source: drafts[at].source.name,
    uses: uses_in(drafts, at, forms),
    words: lines_of(drafts, at).sum(line => line.size),
  })
}

fn totals_of(passages: [Original]) -> Totals {
  Totals {
    uses: passages.sum(it => it.uses),
    words: passages.sum(it => it.words),
    copied_uses: 0,
    sources: Set.of(passages.filter(it => it.uses > 0).map(it => it.source)).size,
    sampled_sources: Set.of(passages.map(it => it.source)).size,
  }
}

// As the table in README.md has it.
pub fn trend(earlier: [Original], later: [Original]) -> Text {
  (before, after) = (totals_of(earlier), totals_of(later))
  if before.words == 0 or after.words == 0 { return "unclear" }
  if before.sources == after.sources {
    return if rate_rose(earlier, later) { "repeating" } else { "steady" }
  }

  if after.sources >= 2 and has_grown(earlier, later) { return "spreading" }
  if has_grown(later, earlier) { "receding" } else { "unclear" }
}

fn has_grown(from: [Original], to: [Original]) -> Bool {
  (a, b) = (totals_of(from), totals_of(to))
  rose_without_each = (from + to).all(left_out => {
    rate_rose(
      from.filter(it => it.source != left_out.source),
      to.filter(it => it.source != left_out.source),
    )
  })

  b.sources > a.sources
    and b.sources * a.sampled_sources > a.sources * b.sampled_sources
    and (b.sources * a.words > a.sources * b.words or (rate_rose(from, to) and rose_without_each))
}

fn rate_rose(from: [Original], to: [Original]) -> Bool {
  (a, b) = (totals_of(from), totals_of(to))
  b.uses * a.words > a.uses * b.words
}

// In hundredths, as README.md has it.
pub fn strength(earlier: [Original], later: [Original]) -> Int? {
  match trend(earlier, later) {
    "spreading" => hundredths(totals_of(earlier), totals_of(later))
    "receding" => hundredths(totals_of(later), totals_of(earlier))
    else => none
  }
}

// The model's numbers are so small that a result this close to a hundredth is exactly on it.
const rounding_error = 0.000_000_001

fn hundredths(from: Totals, to: Totals) -> Int {
  (b, n) = (F64(to.sources), F64(from.sources + to.sources))
  of_words = F64(to.words) / F64(from.words + to.words)
  of_sampled = F64(to.sampled_sources) / F64(from.sampled_sources + to.sampled_sources)
  p = max(0.5, max(of_words, of_sampled))
  score = max(0.0, (b - n * p) / (n * p * (1.0 - p)).sqrt())
  (100.0 * score + rounding_error).floor().to_int() else panic("a score is finite")
}

// How many uses outside copies have this word just to their left or right.
pub fn uses_beside(
  drafts: [Draft],
  forms: [List<Word>],
  scope: Scope,
  side: Str,
  word: Word,
) -> Int {
  longer = forms.map(form => if side == "left" { [word] + form } else { form + [word] })
  totals(drafts, longer, scope).uses
}

pub fn every_form() -> List<Text> {
  ones: List<Text> = Word.all.map(word => "{word}")
  twos = ones.flat_map(start => ones.map(word => "{start} {word}"))
  ones + twos + twos.flat_map(start => ones.map(word => "{start} {word}"))
}

// A form that qualifies for the trending list, with its strength in hundredths.
pub data Candidate { spelling: Text, strength: Int }

// Each entry's form, followed by those that are related to it.
pub fn listed(candidates: [Candidate]) -> List<List<Text>> {
  ordered = candidates
    .sorted_by(it => it.spelling.char_list().map(c => Int(c)))
    .sorted_by(it => -it.spelling.count(" "))
    .sorted_by(it => -it.strength)

  var entries = List<List<Text>>()
  for form in ordered.map(it => it.spelling) {
    if entries.find_where(it => contains(it[0], form) or contains(form, it[0])) is some(at) {
      entries[at].push(form)
    } else {
      entries.push([form])
    }
  }

  entries.map(entry => copy entry.first_items(21))
}

fn contains(form: Str, other: Str) -> Bool { " {form} ".contains(" {other} ") }
