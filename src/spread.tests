// Compares trends with the plain model, on more sources than its drafts have.
import random
import ./periods { Period }
import ./plain_model { Original, january }
import ./timeline

// Each of five sources may have a few short passages, so that rates are often close or equal.
fn drawn_day(edit rng: random.Rng, day: plain_model.Day) -> List<Observation> {
  var passages = List<Observation>()
  for id in 0..rng.below(10) {
    uses = u32(rng.below(2) * rng.below(5))
    passages.push(Observation {
      id,
      date: january(day),
      source: "source {rng.below(5)}",
      region: "north",
      is_copy: rng.below(8) == 0,
      words: uses + u32(1 + rng.below(3)),
      uses,
    })
  }

  passages
}

fn originals(passages: [Observation]) -> List<Original> {
  passages
    .filter(it => not it.is_copy)
    .map(it => Original { source: it.source, uses: it.uses, words: it.words })
}

test "a spread and a timeline have the model's trend and strength" (seed: u64) {
  var rng = random.new(seed)
  days = [1, 2].map(day => Period { from: january(day), to: january(day) })
  for _ in 0..50 {
    (earlier, later) = (drawn_day(edit rng, 1), drawn_day(edit rng, 2))
    expected = plain_model.trend(originals(earlier), originals(later))
    spread = of(Term.parse(["rizz"]), earlier + later, split: january(2))
    expect spread.trend.name == expected
    point = timeline.points(earlier + later, days)[1]
    expect point.trend.name == expected

    hundredths = plain_model.strength(originals(earlier), originals(later))
    expect spread.strength?.units == hundredths and point.strength?.units == hundredths
  }
}
