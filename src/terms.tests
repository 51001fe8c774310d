import ./plain_model { Phrase }

fn spelled(values: [Text]) -> Text { json.encode(Term.parse(values).spelling()) }

expect spelled(["Rizz"]) == `{"term":"rizz"}`
expect spelled(["rizz", "RIZZ"]) == `{"term":"rizz"}`
expect spelled(["NoCap", "no-cap", "nocap"]) == `{"term":"nocap","forms":["nocap","no cap"]}`
expect spelled(["tis", "_'Tis_", "น้ำ"]) == `{"term":"tis","forms":["tis","_'tis","น้ำ"]}`

expect Term.parse(List.filled_by(10, i => "w{i}")).forms.size == 10
expect Term.parse(List.filled(11, "rizz")) fails :too_many_values
expect Term.parse(["rizz", ""]) fails :no_words
expect Term.parse(["no. cap", "rizz"]) fails :crosses_sentences

test "one form can't contain another as whole words in a row, whichever comes first" {
  (inner, outer) =
    each(("rizz", "Big-Rizz"), ("b", "a b c"), ("a b", "a b c"), ("ha", "ha ha"), ("卷", "内卷"))

  expect Term.parse([inner, "yeet", outer]) fails :nested_forms
  expect Term.parse([outer, "yeet", inner]) fails :nested_forms
}

test "forms may share letters or words" {
  (a, b) = each(("rizz", "rizzed"), ("big rizz", "rizz king"), ("a c", "a b c"), ("a b", "b a"))
  expect Term.parse([a, b]).forms.size == 2
}

test "values are read as in the model" (first: Phrase, second: Phrase, third: Phrase) {
  sent: List<List<plain_model.Word>> = [first, second, third]
  values = sent.map(phrase => plain_model.spelling(phrase))
  if plain_model.forms_of(sent) is some(forms) {
    expect Term.parse(values).forms.map(form => form.spelling())
      == forms.map(form => plain_model.spelling(form))
  } else {
    expect Term.parse(values) fails :nested_forms
  }
}
