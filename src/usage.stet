// Measures how much a term is used in some passages.
import json { Json }
import time { Date }

// One passage, and how many times it uses the term.
pub data Observation {
  id: Int,
  date: Date,
  source: Text,
  region: Text,
  is_copy: Bool,
  words: u32,
  uses: u32,
}

pub type Rate = Decimal(3)

// This is what guests see, so it holds only numbers. Copies count toward `copied_uses` alone.
pub data Usage { uses: Int, words: Int, per_million: Rate?, copied_uses: Int }
pub Usage is Json { writes_null = true }

pub fn measure(observations: [Observation]) -> Usage {
  var uses = 0, words = 0, copied_uses = 0
  for passage in observations {
    if passage.is_copy {
      copied_uses += passage.uses
    } else {
      uses += passage.uses
      words += passage.words
    }
  }

  Usage { uses, words, per_million: per_million(uses, words), copied_uses }
}

// Where no text was collected, there's no rate. A 0 would say that nobody used the term.
fn per_million(uses: Int, words: Int) -> Rate? {
  if words == 0 { return none }
  Rate.from_ratio(uses * 1_000_000, words, :half_even) else panic("a rate is at most a million")
}

expect per_million(0, 0) is none
expect per_million(0, 5) == 0.0
expect per_million(2, 3) == 666_666.667
