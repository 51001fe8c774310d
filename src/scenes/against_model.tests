// Compares every route about a term with the plain model.
import server/scenarios { TestClient, anonymous }
import ../main { with_server }
import ../plain_model { Drafts, Name, Phrases, Scope, Word, january }
import ./helpers/asking { column, hundredths_at, term_query, totals_at }
import ./helpers/people { log_in }
import ./helpers/posting { append }

// Drafts are dated January 1 to 4, so this takes in all of them or cuts some off at either end.
data Span { skips_first: Bool, skips_last: Bool }

test "every count and report agrees with the plain model" (
  drafts: Drafts,
  sent: Phrases,
  span: Span,
) with scenarios {
  set_time_limit(120s)
  forms = plain_model.term_of(each(sent[..1], sent[..]))
  with_server(() => {
    head = log_in("head")
    for at, draft in drafts {
      text = plain_model.text_of(drafts, at)
      reply = append(
        head,
        "{january(draft.day)}",
        draft.source.name,
        text,
        draft.region.name,
        draft.genre.name,
      )
      expect reply.status() == 201
    }

    (first, last) = (if span.skips_first { 2 } else { 1 }, if span.skips_last { 3 } else { 4 })
    choices: List<Name?> = [none, some(:a), some(:b)]
    for region in choices {
      for genre in choices {
        scope = Scope { first, last, region, genre }
        check_counts(head, drafts, forms, scope)
        check_timeline(head, drafts, forms, scope)
        check_comparisons(head, drafts, forms, scope)
      }
    }
  })
}

fn query_for(forms: [List<Word>], scope: Scope) -> Text {
  term = term_query(forms.map(form => plain_model.spelling(form)))
  tags = "region={scope.region?.name else ""}&genre={scope.genre?.name else ""}"
  "{term}&from={january(scope.first)}&to={january(scope.last)}&{tags}"
}

fn check_counts(head: TestClient, drafts: Drafts, forms: [List<Word>], scope: Scope) {
  (query, found) = (query_for(forms, scope), plain_model.within(drafts, scope))
  (counts, for_guest) = (head.get("/counts?{query}"), anonymous().get("/counts?{query}"))
  expect totals_at(counts, "usage") == plain_model.totals(drafts, forms, scope)
  if plain_model.may_guest_count(drafts, forms) {
    expect for_guest.body == counts.body
  } else {
    expect for_guest.status() == 403
  }

  expect column(head.get("/passages?{query}"), "passages", "id")
    == found.filter(at => plain_model.uses_in(drafts, at, forms) > 0).map(at => "{at + 1}")

  reply = head.get("/regions?{query}")
  names = column(reply, "regions", "region")
  expect names.sorted() == Set.of(found.map(at => "{drafts[at].region}")).keys().sorted()
  for i, name in names {
    expect totals_at(reply, "regions.{i}.usage")
      == plain_model.totals(drafts, forms, Scope { ..scope, region: Name.from_name(name) })
  }
}

fn check_timeline(head: TestClient, drafts: Drafts, forms: [List<Word>], scope: Scope) {
  reply = head.get("/timeline?{query_for(forms, scope)}&by=day")
  expect totals_at(reply, "total") == plain_model.totals(drafts, forms, scope)
  days = List.filled_by(scope.last - scope.first + 1, i => {
    Scope { ..scope, first: scope.first + i, last: scope.first + i }
  })

  texts = days.map(it => plain_model.originals(drafts, forms, it))
  expect reply.int_at("periods.size") == days.size
  for i, now in texts {
    expect totals_at(reply, "periods.{i}.usage") == plain_model.totals(drafts, forms, days[i])
    trend = texts[..i].last_where(it => it.size > 0).map(before => plain_model.trend(before, now))
    expect reply.text_at("periods.{i}.trend") == (trend else "unclear")
    expect hundredths_at(reply, "periods.{i}.strength")
      == plain_model.strength(texts[..i].last_where(it => it.size > 0) else [], now)
  }
}

// A neighbor's rate and share have to be over the words and uses that /counts gives for its period.
fn check_comparisons(head: TestClient, drafts: Drafts, forms: [List<Word>], scope: Scope) {
  query = "{query_for(forms, scope)}&split={january(3)}"
  halves = [("before", Scope { ..scope, last: 2 }), ("after", Scope { ..scope, first: 3 })]
  (spread, reply) = (head.get("/spread?{query}"), head.get("/neighbors?{query}"))
  texts = halves.map(((_, part)) => plain_model.originals(drafts, forms, part))
  expect spread.text_at("trend") == plain_model.trend(texts[0], texts[1])
  expect hundredths_at(spread, "strength") == plain_model.strength(texts[0], texts[1])

  (sides, beside) = (column(reply, "neighbors", "side"), column(reply, "neighbors", "word"))
  expect sides.size == ["left", "right"].sum(side => {
    Word.all.count(word => plain_model.uses_beside(drafts, forms, scope, side, word) > 0)
  })

  for (half, part) in halves {
    counts = totals_at(head.get("/counts?{query_for(forms, part)}"), "usage")
    expect counts == plain_model.totals(drafts, forms, part) and totals_at(spread, half) == counts
    for i, side in sides {
      word = Word.from_name(beside[i]) else panic("it's one of the model's words")
      uses = plain_model.uses_beside(drafts, forms, part, side, word)
      expect reply.int_at("neighbors.{i}.{half}.uses") == uses
      expect is_ratio(
        reply.json_at("neighbors.{i}.{half}.per_million"),
        uses * 1_000_000,
        counts.words,
        1000,
      )
      expect is_ratio(reply.json_at("neighbors.{i}.{half}.share"), uses, counts.uses, 10_000)
    }
  }
}

// Whether a number in a reply is this fraction, rounded to the nearest `1 / scale`.
fn is_ratio(shown: Str, part: Int, whole: Int, scale: Int) -> Bool {
  if whole == 0 { return shown == "null" }
  shown.replace(".", "").to_int() is some(units)
    and 2 * (units * whole - part * scale).abs() <= whole
}
