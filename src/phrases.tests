import codec

// Saved rows are found by this. If it changed, every count that's stored would read as 0.
expect codec.hex(fingerprint(["no", "cap"])) == "0e4084b4cf48eb86a7c18f14fb681e32"

// The claims only cover phrases that have a fingerprint of their own.
test "phrases that differ at all have different fingerprints" {
  spellings = ["a", "b", "ab", "ba", "aa", "a_b", "a'b", "é", "e", "a".repeat(99), "a".repeat(100)]
  var seen = Set<Fingerprint>()
  for first in spellings {
    expect seen.add(fingerprint([first]))
    for second in spellings {
      expect seen.add(fingerprint([first, second]))
      for third in spellings { expect seen.add(fingerprint([first, second, third])) }
    }
  }
}
