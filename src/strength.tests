// Each pair is the earlier period's number, and then the later's.
fn rise(sources: (Size, Size), sampled: (Size, Size), words: (Int, Int)) -> Strength {
  of_rise(
    Reach { sources: sources.0, sampled_sources: sampled.0, words: words.0 },
    Reach { sources: sources.1, sampled_sources: sampled.1, words: words.1 },
  )
}

expect rise((0, 16), sampled: (16, 16), words: (32, 32)) == 4.0
expect rise((0, 13), sampled: (16, 16), words: (64, 64)) == 3.6  // It's 3.6055.
expect rise((0, 0), sampled: (16, 16), words: (32, 32)) == 0.0
expect rise((16, 0), sampled: (16, 16), words: (32, 32)) == 0.0

// Floats would put these just under 2.
expect rise((0, 16), sampled: (16, 16), words: (16, 64)) == 2.0
expect rise((0, 16), sampled: (4, 16), words: (16, 16)) == 2.0

// Collecting less never adds to the evidence.
expect rise((0, 16), sampled: (99, 16), words: (9999, 16)) == 4.0

// A million sources, each with a passage of the most words in both periods.
expect rise((0, 1_000_000), (1_000_000, 1_000_000), (10_000_000_000, 10_000_000_001)) == 999.99
