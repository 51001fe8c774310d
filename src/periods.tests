fn period(from: Str, to: Str) -> Period {
  Period { from: Date.parse(from) else panic("a date"), to: Date.parse(to) else panic("a date") }
}

expect period("2024-01-31", "2024-03-02").divide(:month) == [
  period("2024-01-31", "2024-01-31"),
  period("2024-02-01", "2024-02-29"),
  period("2024-03-01", "2024-03-02"),
]

expect period("2024-12-28", "2025-01-05").divide(:week)
  == [period("2024-12-28", "2024-12-29"), period("2024-12-30", "2025-01-05")]

expect period("9999-12-27", "9999-12-31").divide(:week)?.size == 1
expect all_time.divide(:year)?.size == 10_000
expect all_time.divide(:month) is none

test "each day is in exactly one part" (from: Date, length: u8, unit: Unit) {
  to = from.plus_days(3 * Int(length)) else all_time.to
  parts = Period { from, to }.divide(unit) else panic("it's within the limit")
  expect parts.flat_map(it => it.from.through(it.to)) == from.through(to)
}

test "a part ends just where its unit of the calendar does" (from: Date, length: u8, unit: Unit) {
  to = from.plus_days(3 * Int(length)) else all_time.to
  parts = Period { from, to }.divide(unit) else panic("it's within the limit")
  expect parts[1..].map(it => it.from) == from.through(to)[1..].filter(date => match unit {
    :day => true
    :week => date.weekday() == 1
    :month => date.day == 1
    :year => (date.month, date.day) == (1, 1)
  })
}
