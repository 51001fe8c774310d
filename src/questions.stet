// The part of a query string that counts and reports share: a term, and where to look for it.
import error
import format
import time { Date }
import url
import server/http
import ./corpus { Slice }
import ./periods { Period, all_time }
import ./phrases { BadForm }
import ./tags { Tag }
import ./terms { BadTerm, Term }

// `term` is sent once for each form.
pub type Values = List<Text> where not it.is_empty(), "is needed"

pub data Question { term: Values, from: Date?, to: Date?, region: Tag?, genre: Tag? }
pub Question is http.Query

pub fn Question.read(self) -> (Term, Slice) {
  term = Term.parse(@term) catch problem {
    fail bad_field("term", match problem {
      BadForm.no_words => "must have a word"
      BadForm.too_long => "can have at most {phrases.max_words} words"
      BadForm.crosses_sentences => "can't cross the end of a sentence"
      BadTerm.too_many_values => "can be sent at most {terms.max_forms} times"
      BadTerm.nested_forms => "can't have one form that contains another"
    })
  }

  (term, Extent { from: @from, to: @to, region: @region, genre: @genre }.read())
}

// Where to look, for a report that isn't about one term.
pub data Extent { from: Date?, to: Date?, region: Tag?, genre: Tag? }
pub Extent is http.Query

pub fn Extent.read(self) -> Slice {
  (from, to) = (@from else all_time.from, @to else all_time.to)
  if to < from { fail bad_field("to", "can't be before from") }
  (region, genre) = (@region.map(name => tags.key(name)), @genre.map(name => tags.key(name)))
  Slice { period: Period { from, to }, region, genre }
}

// The server library ignores a name that no input reads, so a misspelt filter would narrow nothing.
// A handler takes this to refuse any name that isn't a field of these records. Put it before them,
// so that a misspelt name is reported and not the one that's then missing.
pub type Only<A, B = NoNames, C = NoNames> {}

pub data NoNames {}
pub NoNames is http.Query

pub Only<A: http.Query, B: http.Query, C: http.Query> is http.Input {
  source = :query
  fn read(request: http.Request, _name: Str) -> Only<A, B, C> {
    known = names_of<A> + names_of<B> + names_of<C>
    for param in url.parse_query(request.target().cut('?').1 else "") {
      if not known.has(param.name) {
        fail bad_field(param.name, "isn't a name that this route takes")
      }
    }

    Only {}
  }
}

const names_of<T: http.Query>: List<Str> = format.names_of<T, http.InQuery>()

// For the routes that answer one. They walk every passage in the slice, which in a large corpus
// takes more than a request's usual time and memory.
pub const limits = http.Options { slow: :cut, memory: 1 << 30 }

pub type ListSize = Int where 1 <= it <= 1000

pub fn bad_field(field: Str, take reason: error.Sentence) -> error.Error {
  error.with_field(error.bad_request(reason), field)
}
