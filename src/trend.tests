import time { Date }
import ./usage { Observation }

// Each source has one passage of 100 words, with this many uses.
fn measured(uses_by_source: [u32], copies: Size = 0) -> Usage {
  date = Date { year: 2024, month: 1, day: 5 }
  usage.measure(List.filled_by(uses_by_source.size, id => Observation {
    id,
    date,
    source: "source {id}",
    region: "north",
    is_copy: id >= uses_by_source.size - copies,
    words: 100,
    uses: uses_by_source[id],
  }))
}

test "more sources make a term spread, even if it's used less often" {
  expect between(measured([50, 0, 0]), measured([1, 1, 0])) == :spreading
  expect between(measured([1, 1, 0]), measured([50, 0, 0])) == :receding
}

test "one source repeating itself doesn't" {
  expect between(measured([1, 0, 0]), measured([50, 0, 0])) == :repeating
  expect between(measured([0, 0, 0]), measured([50, 0, 0])) == :unclear
  expect between(measured([1, 0, 0]), measured([1, 0, 0])) == :steady
}

test "nor do sources that copy it" {
  expect between(measured([1, 0]), measured([1, 0, 1, 1, 1], copies: 3)) == :steady
}

test "nor does collecting from more sources" {
  expect between(measured([1, 0]), measured([1, 0, 1, 0])) == :unclear
  expect between(measured([1, 0, 1, 0]), measured([1, 0])) == :unclear
  expect between(measured([]), measured([1, 1])) == :unclear
  expect between(measured([1, 1]), measured([])) == :unclear
}

test "nor does collecting more text from the same sources" {
  little = measured([1, 0, 0])
  much = Usage { ..measured([1, 1, 1]), words: 3 * little.words }
  expect between(little, much) == :unclear and between(much, little) == :unclear
  expect between(little, Usage { ..much, uses: 4 }) == :spreading
}
