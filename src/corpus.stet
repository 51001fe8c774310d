// The collected passages, and the counts that are made from them. Only this module can change the
// tables, so the two can't drift apart.
part corpus_claims, corpus_upgrades, proofs/corpus

import time { Date }
import server/private_rows { Private }
import server/store
import ./copies { Overlap }
import ./periods { Period, all_time }
import ./phrases { Fingerprint, Form }
import ./terms { Term }
import ./usage { Observation }
import ./words

// Passages are numbered from 1, in the order that they arrive.
pub type PassageId = Int

// This and `Sample` are stored, so a change to either needs a version in corpus_upgrades.stet.
pub data Passage { date: Date, source: Text, region: Text, genre: Text, text: Text }

// What a count needs to know of a passage.
pub data Sample { source: Text, region: Text, genre: Text, words: u32, overlap: Overlap }

// Passages are ordered by date, and within a day by when they arrived.
pub type Position = (Date, PassageId)

pub type Corpus {
  // A row's owner is its collector.
  pub readonly passages: store.Table<PassageId, Private<Passage>, store.OnDisk> = store.Table(),

  // Every count walks these, so they're in memory.
  pub readonly samples: store.Table<Position, Sample> = store.Table(),

  // How many times each passage uses each of its phrases. Copies are here too, since any passage
  // may turn out to be one.
  pub readonly uses: store.Table<(Fingerprint, Date, PassageId), u32, store.OnDisk> = store.Table(),

  // The earliest passage that has each run of words.
  pub readonly origins: store.Table<Fingerprint, Position, store.OnDisk> = store.Table(),
}

pub Corpus is store.Tables { may edit }

pub fn Corpus.new() -> Corpus {
  claim result.is_counted() and result.is_traced()

  Corpus {}
}

// A passage with its counts. They're made before a change begins, since other writers wait for it.
pub type Counted {
  pub readonly passage: Passage,
  pub readonly words: u32,
  uses: Map<Fingerprint, Int>,
  runs: Set<Fingerprint>,
}
  claim if words.split(@passage.text) returns sentences {
    @words == sentences.sum(sentence => sentence.size) and phrases.are_counts_of(@uses, sentences)
  }

  claim runs_of(@passage) is some(runs) and identical(runs, @runs)

pub fn Counted.new(take passage: Passage) -> Counted {
  claim result.passage == passage

  sentences = words.split(passage.text)
  size = u32(sentences.sum(sentence => sentence.size))
  Counted { passage, words: size, uses: phrases.count(sentences), runs: copies.runs_in(sentences) }
}

pub fn Corpus.append(edit self, collector_id: Str, counted: Counted) -> PassageId {
  claim @passage_at(result) == counted.passage
  claim if (old self).is_counted() { @is_counted() }
  claim if (old self).is_counted() and (old self).is_traced() { @is_traced() }

  Passage { date, source, region, genre, .. } = counted.passage
  id = @passages.size() + 1
  @passages.insert(id, Private(collector_id, counted.passage))
  overlap = @trace_runs((date, id), counted.runs)
  @samples.insert((date, id), Sample { source, region, genre, words: counted.words, overlap })

  // The id is new, so `put` replaces nothing, and it doesn't read the disk as `insert` would.
  spec earlier_uses = @uses
  for phrase, count in counted.uses {
    invariant every key: (Fingerprint, Date, PassageId) {
      if (key.1, key.2) == (date, id) and counted.uses.has(key.0) and not _rest.has(key.0) {
        @uses.row(key) is some(n) and n == counted.uses[key.0]
      } else {
        @uses.row(key) == earlier_uses.row(key)
      }
    }

    @uses.put((phrase, date, id), u32(count))
  }

  prove @passage_at(id) == counted.passage
  prove every other: PassageId {
    if other != id { identical(@passage_at(other), (old self).passage_at(other)) }
  }

  proof {
    if (old self).is_counted() and (old self).is_traced() {
      stays_traced(old self, self, (date, id), counted.runs)
    }
  }

  id
}

// Finds how much of a new passage was written before it. Collectors don't work in order of date, so
// it may also be the original of passages that are already here, whose overlap then grows.
fn Corpus.trace_runs(edit self, position: Position, runs: Set<Fingerprint>) -> Overlap {
  claim every at: Position { only_overlap_grew((old @samples).row(at), @samples.row(at)) }
  claim result.runs == runs.size
  claim result.copied == runs.keys().count(run => (old self).has_before(run, position))
  claim every run: Fingerprint {
    @origins.row(run)
      == if runs.has(run) and not (old self).has_before(run, position) {
        some(position)
      } else {
        (old @origins).row(run)
      }
  }

  claim every at: Position {
    @copied_at(at)
      == (old self).copied_at(at)
        + runs.keys().count(run => (old @origins).row(run) == at and position <= at)
  }

  var copied: u32 = 0
  for run in runs {
    invariant copied
      == runs.keys()[..runs.size - _rest.size()].count(it => (old self).has_before(it, position))
    invariant every it: Fingerprint {
      @origins.row(it)
        == if runs.has(it) and not _rest.has(it) and not (old self).has_before(it, position) {
          some(position)
        } else {
          (old @origins).row(it)
        }
    }

    invariant every at: Position {
      @copied_at(at)
        == (old self).copied_at(at) + runs.keys()[..runs.size - _rest.size()]
          .count(it => (old @origins).row(it) == at and position <= at)
    }

    invariant every at: Position { only_overlap_grew((old @samples).row(at), @samples.row(at)) }

    if @origins.get(run) is some(origin) {
      if origin < position {
        copied += 1
        continue
      }

      is_found = @samples.update(origin, later => { later.overlap.copied += 1 })
      if not is_found { panic("every origin has a sample") }
    }

    @origins.put(run, position)
  }

  Overlap { runs: u32(runs.size), copied }
}

pub fn Corpus.is_copy(self, position: Position) -> Bool {
  sample = @samples.get(position) else panic("every passage has a sample")
  sample.overlap.is_copy()
}

// A part of the corpus. With no region or no genre, it takes in them all.
pub data Slice { period: Period, region: Text? = none, genre: Text? = none }

fn Slice.has_tags_of(self, sample: Sample) -> Bool {
  (@region is none or @region == sample.region) and (@genre is none or @genre == sample.genre)
}

// Returns every passage of the slice, oldest first, whether it has the term or not. A rate takes
// both of its numbers from this one list, so they can't be for different slices.
pub fn Corpus.observe(self, term: Term, slice: Slice) -> List<Observation> {
  claim @is_observed_as(result, term.fingerprints(), slice)

  Period { from, to } = slice.period
  forms = term.fingerprints()
  uses = @uses_during(forms, slice.period)
  proof sample_keys_go_by_date(from)
  proof sample_keys_go_by_date(to)
  var observations = List<Observation>()
  for row in @samples.all().from(from).through(to) {
    invariant usage.is_oldest_first(observations)
    invariant every it in observations {
      @agrees_with(it, forms) and @is_in(slice, (it.date, it.id))
    }

    invariant every position: Position {
      if @is_in(slice, position) and _rest.rows_left().get(position) is none {
        any it in observations { (it.date, it.id) == position }
      }
    }

    invariant every it in observations {
      every position: Position {
        if _rest.rows_left().get(position) is not none { (it.date, it.id) < position }
      }
    }

    (date, id) = row.key()
    sample = row.value()
    if not slice.has_tags_of(sample) { continue }
    observations.push(Observation {
      id,
      date,
      source: sample.source,
      region: sample.region,
      is_copy: sample.overlap.is_copy(),
      words: sample.words,
      uses: uses.get((date, id)) else 0,
    })
  }

  observations
}

// Whether under three sources use the form outside copies, in the whole corpus. It only reads the
// form's own passages, and stops at the third source.
pub fn Corpus.is_rare(self, form: Form) -> Bool {
  claim result == @is_rare_by_definition(phrases.fingerprint(form.words))

  phrase = phrases.fingerprint(form.words)
  proof use_keys_go_by_date(phrase, all_time.from)
  proof use_keys_go_by_date(phrase, all_time.to)
  var users = Set<Text>()
  for row in @uses.all().from((phrase, all_time.from)).through((phrase, all_time.to)) {
    invariant users.size < 3
    invariant every source: Text {
      if users.has(source) { @is_used_by(phrase, source) }
    }

    invariant every at: Position {
      if @user_at(phrase, at) is some(source)
          and _rest.rows_left().get((phrase, at.0, at.1)) is none {
        users.has(source)
      }
    }

    (_, date, id) = row.key()
    sample = @samples.get((date, id)) else panic("every use has a sample")
    if row.value() > 0 and not sample.overlap.is_copy() {
      prove @user_at(phrase, (date, id)) == sample.source
      _ = users.add(sample.source)
    }

    if users.size == 3 {
      prove @are_three_users(phrase, users.keys()[0], users.keys()[1], users.keys()[2])
      return false
    }
  }

  true
}

// How many times each passage of the period uses any of the forms.
pub fn Corpus.uses_during(self, forms: [Fingerprint], period: Period) -> Map<Position, u32> {
  claim every at: Position {
    if period.from <= at.0 <= period.to { (result.get(at) else 0) == @uses_at(forms, at) }
  }

  var uses = Map<Position, u32>()
  for done, phrase in forms {
    invariant every at: Position {
      if period.from <= at.0 <= period.to { (uses.get(at) else 0) == @uses_at(forms[..done], at) }
    }

    proof use_keys_go_by_date(phrase, period.from)
    proof use_keys_go_by_date(phrase, period.to)
    for row in @uses.all().from((phrase, period.from)).through((phrase, period.to)) {
      invariant every at: Position {
        if period.from <= at.0 <= period.to {
          (uses.get(at) else 0)
            == @uses_at(forms[..done], at)
              + if _rest.rows_left().get((phrase, at.0, at.1)) is none {
                @uses.row((phrase, at.0, at.1)) else 0
              } else {
                0
              }
        }
      }

      (_, date, id) = row.key()
      uses.get_or_insert((date, id), 0) += row.value()
    }
  }

  uses
}
