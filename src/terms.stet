// A term as it's asked for: one form, or several that are counted together.
import json { Json }
import ./phrases { Fingerprint, Form }
import ./words { Sentence }

pub const max_forms = 10

// The forms are in the order that they were first sent.
pub type Term { pub readonly forms: List<Form> }
  claim 1 <= @forms.size <= max_forms
  claim are_apart(@forms)

// No form comes twice or contains another. Otherwise one use could be counted as two.
spec fn are_apart(forms: [Form]) -> Bool {
  every i, outer in forms {
    every j, inner in forms { i == j or not phrases.is_within(inner.words, outer.words) }
  }
}

pub type BadTerm = too_many_values | nested_forms

pub fn Term.of(take form: Form) -> Term { Term { forms: [form] } }

pub fn Term.parse(values: [Text]) -> Term {
  require not values.is_empty()

  if values.size > max_forms { fail BadTerm.too_many_values }
  var forms = List<Form>()
  for value in values {
    form = Form.parse(value)
    if forms.has(form) { continue }
    if forms.any(it => it.contains(form) or form.contains(it)) { fail BadTerm.nested_forms }
    forms.push(form)
  }

  Term { forms }
}

// The keys that its forms are counted under.
pub fn Term.fingerprints(self) -> List<Fingerprint> {
  claim result.size == @forms.size
  claim every i, form in @forms { result[i] == phrases.fingerprint(form.words) }

  @forms.map(form => phrases.fingerprint(form.words))
}

// A use of any form is a use of the term.
pub spec fn Term.uses_in(self, sentences: [Sentence]) -> Int {
  @forms.sum(form => phrases.uses_in(sentences, form.words))
}

// How a reply names its term. It only has `forms` if there are several.
pub data Spelling { term: Text, forms: List<Text>? }
pub Spelling is Json

pub fn Term.spelling(self) -> Spelling {
  forms = @forms.map(form => form.spelling())
  Spelling { term: forms[0], forms: if forms.size > 1 { forms } else { none } }
}
