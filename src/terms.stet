// A term as it's asked for: one form, or several that are counted together.
import json { Json }
import ./phrases { Fingerprint, Form }
import ./words { Sentence }

pub const max_forms = 10

// The forms are in the order that they were first sent.
pub type Term { pub readonly forms: List<Form> }
  claim 1 <= @forms.size <= max_forms
  claim are_apart(@forms)

// No form comes twice or contains another. Otherwise one use could be counted as two.
spec fn are_apart(forms: [Form]) -> Bool {
  every i, outer in forms {
    every j, inner in forms { i == j or not phrases.is_within(inner.words, outer.words) }
  }
}

// So at any place in a sentence, at most one of a term's forms is counted.
pub proof fn no_use_is_counted_twice(term: Term, sentence: [Text], start: Int, i: Int, j: Int) {
  require 0 <= i < term.forms.size and 0 <= j < term.forms.size
  require phrases.is_at(term.forms[i].words, sentence, start)
  require phrases.is_at(term.forms[j].words, sentence, start)
  claim i == j
}

pub type BadTerm = too_many_values | nested_forms

pub fn Term.of(take form: Form) -> Term { Term { forms: [form] } }

pub fn Term.parse(values: [Text]) -> Term {
  require not values.is_empty()

  // Every value is one of the forms, and there are no others.
  claim if succeeds {
    every value in values {
      if Form.parse(value) returns form { result.forms.has(form) }
    }
  }

  claim if succeeds {
    every form in result.forms {
      any value in values { is_read_as(value, form) }
    }
  }

  if values.size > max_forms { fail BadTerm.too_many_values }
  var forms = List<Form>()
  for value in values {
    form = Form.parse(value)
    if forms.has(form) { continue }
    if forms.any(it => it.contains(form) or form.contains(it)) { fail BadTerm.nested_forms }
    forms.push(form)
  }

  Term { forms }
}

spec fn is_read_as(value: Str, form: Form) -> Bool {
  if Form.parse(value) returns parsed { parsed == form }
}

// The keys that its forms are counted under.
pub fn Term.fingerprints(self) -> List<Fingerprint> {
  claim result.size == @forms.size
  claim every i, form in @forms { result[i] == phrases.fingerprint(form.words) }

  @forms.map(form => phrases.fingerprint(form.words))
}

// A use of any form is a use of the term.
pub spec fn Term.uses_in(self, sentences: [Sentence]) -> Int {
  @forms.sum(form => phrases.uses_in(sentences, form.words))
}

// How a reply names its term. It only has `forms` if there are several.
pub data Spelling { term: Text, forms: List<Text>? }
pub Spelling is Json

pub fn Term.spelling(self) -> Spelling {
  forms = @forms.map(form => form.spelling())
  Spelling { term: forms[0], forms: if forms.size > 1 { forms } else { none } }
}
