import random
import ./plain_model { Candidate }

// Each group's form, followed by those that are related to it.
fn listed(candidates: [Candidate]) -> List<List<Text>> {
  forms = candidates.map(it => Qualified {
    form: Form { words: it.spelling.split(' ').map(word => copy word) },
    spelling: it.spelling,
    strength: Strength.units(it.strength),
  })

  groups(forms).map(group => [copy group.leader.spelling] + group.related)
}

// The forms are given from the strongest to the weakest.
fn shown(forms: [Str]) -> Text {
  candidates = List.filled_by(forms.size, i => Candidate { spelling: forms[i], strength: 900 - i })
  listed(candidates).map(group => group.join(", ")).join(" | ")
}

expect shown([]) == ""
expect shown(["rizz", "big rizz", "big"]) == "rizz, big rizz | big"
expect shown(["big", "rizz", "rizz is big"]) == "big, rizz is big | rizz"
expect shown(["a b", "b c", "b"]) == "a b, b | b c"
expect shown(["rizz", "rizzler", "a b c", "a c"]) == "rizz | rizzler | a b c | a c"

test "equally strong forms go by their number of words, and then by code point" {
  forms = ["𐐨", "z", "ﭏ", "é", "y x", "y0 w"].map(it => Candidate { spelling: it, strength: 400 })
  expect listed(forms).map(group => group[0]) == ["y x", "y0 w", "z", "é", "ﭏ", "𐐨"]
}

test "an entry shows 20 related forms, and the rest get no entries of their own" {
  variants = List.filled_by(30, i => Candidate { spelling: "rizz {i}", strength: 400 - i })
  expect listed(variants + [Candidate { spelling: "rizz", strength: 500 }])
    == [List.filled_by(21, i => if i == 0 { "rizz" } else { "rizz {i - 1}" })]
}

test "the trending list's entries are the model's" (seed: u64) {
  var rng = random.new(seed), spellings = Set<Text>()
  vocabulary = ["a", "b", "ab", "c", "é"]
  for _ in 0..rng.below(200) {
    _ = spellings.add(List.filled_by(1 + rng.below(3), _ => vocabulary[rng.below(5)]).join(" "))
  }

  candidates = spellings.map(it => Candidate { spelling: it, strength: 200 + rng.below(4) })
  expect listed(candidates) == plain_model.listed(candidates)
}
