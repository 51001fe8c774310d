// What makes a passage a copy: most of its runs of words were already in earlier passages. Those
// needn't be in one passage, so a patchwork of several is caught too.
import ./phrases { Fingerprint }
import ./words { Sentence }

// Five words, in thirds of a word. A shorter run is often shared by chance, and a passage that's
// shorter than this is never a copy.
const run_length = 15

// Returns the distinct runs. They read on across sentences, so that a copy can't hide behind new
// punctuation or line breaks. They're never counted as phrases.
pub fn runs_in(sentences: [Sentence]) -> Set<Fingerprint> {
  claim every run: Fingerprint {
    result.has(run) == has_run(all_words(sentences), run, all_words(sentences).size)
  }

  all = all_words(sentences)
  var runs = Set<Fingerprint>()
  for end in 1..all.size + 1 {
    invariant every run: Fingerprint { runs.has(run) == has_run(all, run, end - 1) }

    start = run_start(all[..end]) else continue
    _ = runs.add(phrases.fingerprint(all[start..end]))
  }

  runs
}

// Where the run that ends the text begins. It's none if the text is too short to have one.
fn run_start(text: [Text]) -> Int? {
  claim every start in 0..text.size { (result == start) == is_run(text[start..]) }
  claim if result is some(start) { 0 <= start < text.size }

  var length = 0
  for start in reverse 0..text.size {
    invariant length == length_of(text[start..]) and length < run_length

    // It takes about three of the letters that are counted singly to make a real word.
    length += if words.is_fragment(text[start]) { 1 } else { 3 }
    if length >= run_length { return start }
  }

  none
}

// `runs_in` and its claim both call this, so a slip here would change them alike. The claim below
// rules that out. It can't be a spec function, whose lists may be too long for `fingerprint`.
fn all_words(sentences: [Sentence]) -> List<Text> {
  claim result == sentences.flat_map(sentence => sentence)

  sentences.flat_map(sentence => sentence)
}

spec fn length_of(text: [Text]) -> Int {
  text.sum(word => if words.is_fragment(word) { 1 } else { 3 })
}

// It's five words long, and wouldn't be without its first.
spec fn is_run(text: [Text]) -> Bool { length_of(text) >= 15 and length_of(text[1..]) < 15 }

// Whether the run is in the text's first `limit` words.
spec fn has_run(text: [Text], run: Fingerprint, limit: Int) -> Bool {
  any end in 1..limit + 1 {
    any start in 0..end {
      is_run(text[start..end]) and phrases.fingerprint(text[start..end]) == run
    }
  }
}

// How many distinct runs a passage has, and how many of them an earlier passage has too.
pub data Overlap { runs: u32, copied: u32 } where copied <= runs

pub fn Overlap.is_copy(self) -> Bool { @copied > @runs - @copied }

expect runs_in(words.split("a b c d")).is_empty()
expect runs_in(words.split("a b c d e f")).size == 2
expect runs_in(words.split("ha ha ha ha ha ha ha")).size == 1
expect runs_in(words.split("A b. C\nd, e")) == runs_in(words.split("a b c d e"))
expect not Overlap { runs: 0, copied: 0 }.is_copy()
expect not Overlap { runs: 4, copied: 2 }.is_copy()
expect Overlap { runs: 5, copied: 3 }.is_copy()
