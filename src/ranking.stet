// Puts the forms that qualify for the trending list in order, and gathers each one's
// variants. Each group is an entry of the list.
import ./phrases { Form }
import ./strength { Strength }

pub data Qualified { form: Form, spelling: Text, strength: Strength }

// `related` has the spellings of the first forms that belong to it.
pub data Group { leader: Qualified, related: List<Text> = [] }

const max_related = 20

// A form that overlaps an earlier group's belongs to the first such group. Any other has its own.
pub fn groups(take forms: List<Qualified>) -> List<Group> {
  forms.sort_by(it => (-it.strength.units, -it.form.words.size, it.spelling[..]))

  // The group that each phrase leads, and the first group that has it anywhere in its form.
  var led_by = Map<List<Text>, Int>(), first_with = Map<List<Text>, Int>()
  var found = List<Group>()
  for qualified in take forms {
    sentence = [copy qualified.form.words]
    parts = phrases.phrases_in(sentence)
    var overlapping = parts.filter_map(part => led_by.get(part))
    if first_with.get(qualified.form.words) is some(at) { overlapping.push(at) }

    if overlapping.min() is some(at) {
      if found[at].related.size < max_related { found[at].related.push(qualified.spelling) }
    } else {
      led_by[qualified.form.words] = found.size
      for part in parts { _ = first_with.get_or_insert(part, found.size) }
      found.push(Group { leader: qualified })
    }
  }

  found
}
