import time { Date }
import ./usage { Observation }

// Each source has one passage, with this many uses.
fn sampled(uses_by_source: [u32], copies: Size = 0, words: u32 = 100) -> List<Observation> {
  date = Date { year: 2024, month: 1, day: 5 }
  List.filled_by(uses_by_source.size, id => Observation {
    id,
    date,
    source: "source {id}",
    region: "north",
    is_copy: id >= uses_by_source.size - copies,
    words,
    uses: uses_by_source[id],
  })
}

fn trend_of(earlier: [Observation], later: [Observation]) -> Trend {
  between(Measured(earlier), Measured(later))
}

test "more sources make a term spread, even if it's used less often" {
  expect trend_of(sampled([50, 0, 0]), sampled([1, 1, 0])) == :spreading
  expect trend_of(sampled([1, 1, 0]), sampled([50, 0, 0])) == :receding
}

test "one source repeating itself doesn't make a term spread" {
  expect trend_of(sampled([1, 0, 0]), sampled([50, 0, 0])) == :repeating
  expect trend_of(sampled([0, 0, 0]), sampled([50, 0, 0])) == :unclear
  expect trend_of(sampled([1, 0, 0]), sampled([1, 0, 0])) == :steady
}

test "sources that only copy a term don't make it spread" {
  expect trend_of(sampled([1, 0]), sampled([1, 0, 1, 1, 1], copies: 3)) == :steady
}

test "collecting from more sources doesn't make a term spread" {
  expect trend_of(sampled([1, 0]), sampled([1, 0, 1, 0])) == :unclear
  expect trend_of(sampled([1, 0, 1, 0]), sampled([1, 0])) == :unclear
  expect trend_of(sampled([]), sampled([1, 1])) == :unclear
  expect trend_of(sampled([1, 1]), sampled([])) == :unclear
}

test "collecting more text from the same sources doesn't make a term spread" {
  (little, much) = (sampled([1, 0, 0]), sampled([1, 1, 1], words: 300))
  expect trend_of(little, much) == :unclear and trend_of(much, little) == :unclear
  expect trend_of(little, sampled([2, 2, 2], words: 300)) == :spreading
}

test "a rate that's only equal without one of the sources isn't higher" {
  (little, much) = (sampled([1, 0, 0]), sampled([2, 1, 1], words: 300))
  expect trend_of(little, much) == :unclear and trend_of(much, little) == :unclear
}

test "a source that's left out may have text in only one of the periods" {
  // The newcomer supplies all of the rise.
  expect trend_of(sampled([2, 0, 0]), sampled([2, 2, 0, 50], words: 300)) == :unclear

  // The rate rose only because a source that never used the term is no longer sampled.
  expect trend_of(sampled([4, 4, 0, 0]), sampled([7, 7, 1], words: 200)) == :unclear
}
