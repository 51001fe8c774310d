// The rows that earlier releases stored, and how they become today's as a folder is opened. These
// call today's `with_plain_marks` and `undot`, so a change to either changes how old folders open.
part of corpus

import ./dotted_i { undot }
import ./tags { with_plain_marks }

// The first release kept each tag's quotes and dashes as they were typed.
data PassageV1 { date: Date, source: Text, region: Text, genre: Text, text: Text }
data SampleV1 { source: Text, region: Text, genre: Text, words: u32, overlap: Overlap }
pub PassageV1 is store.Row
pub SampleV1 is store.Row

// Version 2 kept the dot of İ in each tag.
data PassageV2 { date: Date, source: Text, region: Text, genre: Text, text: Text }
data SampleV2 { source: Text, region: Text, genre: Text, words: u32, overlap: Overlap }

pub PassageV2 is store.Row {
  version = 2
  fn upgrade(take old: PassageV1) -> PassageV2 {
    PassageV2 {
      date: old.date,
      source: with_plain_marks(old.source),
      region: with_plain_marks(old.region),
      genre: with_plain_marks(old.genre),
      text: old.text,
    }
  }
}

pub SampleV2 is store.Row {
  version = 2
  fn upgrade(take old: SampleV1) -> SampleV2 {
    SampleV2 {
      source: with_plain_marks(old.source),
      region: with_plain_marks(old.region),
      genre: with_plain_marks(old.genre),
      words: old.words,
      overlap: old.overlap,
    }
  }
}

pub Passage is store.Row {
  version = 3
  fn upgrade(take old: PassageV2) -> Passage {
    Passage {
      date: old.date,
      source: undot(old.source),
      region: undot(old.region),
      genre: undot(old.genre),
      text: old.text,
    }
  }
}

pub Sample is store.Row {
  version = 3
  fn upgrade(take old: SampleV2) -> Sample {
    Sample {
      source: undot(old.source),
      region: undot(old.region),
      genre: undot(old.genre),
      words: old.words,
      overlap: old.overlap,
    }
  }
}
