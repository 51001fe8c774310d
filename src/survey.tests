// Compares a survey with the spread of each phrase, asked for one by one.
import random
import ./corpus { Counted, Passage }
import ./plain_model { january }

const vocabulary: List<Text> = ["ha", "no", "cap", "rizz"]

// Each day favors other words, and there are so few that some passages are copies.
fn drawn_corpus(seed: u64) -> Corpus {
  var rng = random.new(seed), corpus = Corpus()
  sources = 1 + rng.below(30)
  for _ in 0..rng.below(60) {
    day = 1 + rng.below(4)
    text = List.filled_by(1 + rng.below(7), _ => {
      vocabulary[(day + rng.below(2) * rng.below(3)) % 4] + if rng.below(6) == 0 { "." } else { "" }
    })

    passage = Passage {
      date: january(day),
      source: "source {rng.below(sources)}",
      region: if rng.below(5) == 0 { "south" } else { "north" },
      genre: if rng.below(5) == 0 { "news" } else { "chat" },
      text: text.join(" "),
    }

    _ = corpus.append("ann", Counted(passage))
  }

  corpus
}

fn every_form() -> List<Form> {
  var forms = List<Form>()
  for first in vocabulary {
    forms.push(Form { words: [first] })
    for second in vocabulary {
      forms.push(Form { words: [first, second] })
      for third in vocabulary { forms.push(Form { words: [first, second, third] }) }
    }
  }

  forms
}

// Two periods in either order, which leave out the last day.
fn each_pair_of_slices() -> (Slice, Slice) {
  (region, genre): (Text?, Text?) = each((none, none), (some("north"), some("chat")))
  first = Slice { period: Period { from: january(1), to: january(1) }, region, genre }
  second = Slice { period: Period { from: january(2), to: january(3) }, region, genre }
  each((first, second), (second, first))
}

test "a survey finds just the phrases that are spreading strongly enough" (seed: u64) {
  (corpus, (from, to)) = (drawn_corpus(seed), each_pair_of_slices())
  var expected = Map<Fingerprint, Strength>()
  for form in every_form() {
    (earlier, later) = (corpus.observe(Term.of(form), from), corpus.observe(Term.of(form), to))
    (before, after) = (Measured(earlier), Measured(later))
    if trend.between(before, after) is not :spreading { continue }
    if strength.of(:spreading, before.usage, after.usage) is some(it) and it >= 2.0 {
      expected[phrases.fingerprint(form.words)] = it
    }
  }

  found = rises(corpus, Survey(corpus, from), Survey(corpus, to), 2.0)
  expect Map.of_pairs(found.map((phrase, rise) => (phrase, rise.strength))) == expected
}

test "a survey measures each form as a count does" (seed: u64) {
  (corpus, (slice, _)) = (drawn_corpus(seed), each_pair_of_slices())
  survey = Survey(corpus, slice)
  for form in every_form() {
    expect survey.measure(corpus, form) == usage.measure(corpus.observe(Term.of(form), slice))
  }
}
