// Puts the terms that qualify for the trending list in order, and gathers each one's variants.
import ./phrases { Form }
import ./strength { Strength }

pub data Qualified { term: Form, spelling: Text, strength: Strength }

// `related` has the spellings of the first terms that belong to it.
pub data Entry { leader: Qualified, related: List<Text> = [] }

const max_related = 20

// A term that overlaps an earlier entry's belongs to the first such entry. Any other has its own.
pub fn entries(take terms: List<Qualified>) -> List<Entry> {
  terms.sort_by(it => (-it.strength.units, -it.term.words.size, it.spelling[..]))

  // The entry that each phrase leads, and the first entry that has it anywhere in its term.
  var led_by = Map<List<Text>, Int>(), first_with = Map<List<Text>, Int>()
  var found = List<Entry>()
  for qualified in take terms {
    sentence = [copy qualified.term.words]
    parts = phrases.phrases_in(sentence)
    var overlapping = parts.filter_map(part => led_by.get(part))
    if first_with.get(qualified.term.words) is some(at) { overlapping.push(at) }

    if overlapping.min() is some(at) {
      if found[at].related.size < max_related { found[at].related.push(qualified.spelling) }
    } else {
      led_by[qualified.term.words] = found.size
      for part in parts { _ = first_with.get_or_insert(part, found.size) }
      found.push(Entry { leader: qualified })
    }
  }

  found
}
