type Word = Int where 0 <= it <= 2
type Phrase = List<Word> where it.size <= 7

// Three words for each script. Those without spaces have three letters, which is about their
// average, and no letter is in two words.
const vocabularies: List<List<Text>> = [
  ["ha ", "no ", "cap "],
  ["да ", "нет ", "ну "],
  ["好", "不", "内"],
  ["กินข", "มาล", "ตัวย"],
  ["ກິນຂ", "ມາລ", "ຕົວຍ"],
  ["កខគ", "ចឆជ", "តថទ"],
  ["ကခဂ", "စဆဇ", "တထဒ"],
  ["さくら", "うどん", "たまご"],
]

fn runs_spelled(text: [Word], vocabulary: [Text]) -> Set<Fingerprint> {
  runs_in(words.split(text.map(word => vocabulary[word]).join("")))
}

test "in every script, two texts share a run just when they share five words in a row" (
  start: Phrase,
  middle: Phrase,
  end: Phrase,
) {
  vocabulary = vocabularies[each(0..vocabularies.size)]
  (first, second) = (start + middle, middle + end)
  var shares_five = false
  for i in 5..first.size + 1 {
    for j in 5..second.size + 1 {
      if first[i - 5..i] == second[j - 5..j] { shares_five = true }
    }
  }

  expect runs_spelled(first, vocabulary).has_any(runs_spelled(second, vocabulary)) == shares_five
}
