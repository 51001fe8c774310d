// What makes a passage a copy: most of its runs of words were already in earlier passages. Those
// needn't be in one passage, so a patchwork of several is caught too.
import ./phrases { Fingerprint }
import ./words { Sentence }

// A shorter run is often shared by chance. A passage with fewer words than this is never a copy.
const run_length = 5

// Returns the distinct runs. They read on across sentences, so that a copy can't hide behind new
// punctuation or line breaks. They're never counted as phrases.
pub fn runs_in(sentences: [Sentence]) -> Set<Fingerprint> {
  claim every run: Fingerprint { result.has(run) == has_run(all_words(sentences), run) }

  all = all_words(sentences)
  var runs = Set<Fingerprint>()
  for end in run_length..all.size + 1 {
    invariant every run: Fingerprint {
      runs.has(run) == any done in 5..end { phrases.fingerprint(all[done - 5..done]) == run }
    }

    _ = runs.add(phrases.fingerprint(all[end - run_length..end]))
  }

  runs
}

fn all_words(sentences: [Sentence]) -> List<Text> {
  claim result == sentences.flat_map(sentence => sentence)

  sentences.flat_map(sentence => sentence)
}

spec fn has_run(text: [Text], run: Fingerprint) -> Bool {
  any end in 5..text.size + 1 { phrases.fingerprint(text[end - 5..end]) == run }
}

// How many distinct runs a passage has, and how many of them an earlier passage has too.
pub data Overlap { runs: u32, copied: u32 } where copied <= runs

pub fn Overlap.is_copy(self) -> Bool { @copied > @runs - @copied }

expect runs_in(words.split("a b c d")).is_empty()
expect runs_in(words.split("a b c d e f")).size == 2
expect runs_in(words.split("ha ha ha ha ha ha ha")).size == 1
expect runs_in(words.split("A b. C\nd, e")) == runs_in(words.split("a b c d e"))
expect not Overlap { runs: 0, copied: 0 }.is_copy()
expect not Overlap { runs: 4, copied: 2 }.is_copy()
expect Overlap { runs: 5, copied: 3 }.is_copy()
