import ./plain_model { january }

type Name = a | b | c
type Day = Int where 1 <= it <= 4
type Needed = Int where 1 <= it <= 3
data Drawn { day: Day, source: Name, region: Name, is_copy: Bool, has_term: Bool }

// A plain model, which tries each day in turn.
fn model_day(drawn: [Drawn], region: Str, needed: Int) -> Date? {
  users = drawn.filter(it => it.region.name == region and it.has_term and not it.is_copy)
  for day in 1..=4 {
    so_far = Name.all.count(source => users.any(it => it.source == source and it.day <= day))
    if so_far >= needed { return january(day) }
  }

  none
}

fn observed(drawn: [Drawn]) -> List<Observation> {
  drawn.sorted_by(it => it.day).map(it => Observation {
    id: 0,
    date: january(it.day),
    source: it.source.name,
    region: it.region.name,
    is_copy: it.is_copy,
    words: 10,
    uses: if it.has_term { 3 } else { 0 },
  })
}

test "regions are ranked as in the model" (drawn: List<Drawn>, needed: Needed) {
  adoptions = in_order(observed(drawn), needed)
  days = Name.all.filter_map(region => model_day(drawn, region.name, needed))
  expect adoptions.size == Set.of(drawn.map(it => it.region)).size
  expect adoptions.map(it => (it.rank else 99, it.region)).is_sorted()
  for adoption in adoptions {
    expect adoption.taken_up == model_day(drawn, adoption.region, needed)
    expect adoption.first_use == model_day(drawn, adoption.region, 1)
    expect adoption.rank == adoption.taken_up.map(own => 1 + days.count(other => other < own))
  }
}

// This compares whole records, so it covers any field that's added later.
test "copies change nothing about a region but its copied uses" (
  drawn: List<Drawn>,
  needed: Needed,
) {
  reported = in_order(observed(drawn), needed).filter(it => it.usage.words > 0)
  expect reported.map(it => Adoption { ..it, usage: Usage { ..it.usage, copied_uses: 0 } })
    == in_order(observed(drawn.filter(it => not it.is_copy)), needed)
}

test "a region's text doesn't begin with a copy" {
  copied = Observation {
    id: 1,
    date: january(1),
    source: "a",
    region: "a",
    is_copy: true,
    words: 10,
    uses: 0,
  }

  own = Observation { ..copied, id: 2, date: january(3), is_copy: false }
  expect in_order([copied, own], 1)[0].first_sampled == january(3)
  expect in_order([copied], 1)[0].first_sampled is none
}
