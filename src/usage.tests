expect per_million(0, 0) is none
expect per_million(0, 5) == 0.0
expect per_million(2, 3) == 666_666.667

fn parts_of(totals: [(Int, Int)]) -> List<Part> {
  totals.map(((uses, words)) => Part { uses, words })
}

expect evenness([]) is none
expect evenness(parts_of([(0, 10), (0, 10)])) is none
expect evenness(parts_of([(5, 10)])) is none
expect evenness(parts_of([(1, 10), (90, 900)])) == 1.0
expect evenness(parts_of([(9, 10), (0, 10), (0, 10), (0, 10)])) == 0.25
expect evenness(parts_of([(4_000_000_000, 90_000_000_000), (0, 10_000_000_000)])) == 0.9
expect top_source_share([]) is none
expect top_source_share(parts_of([(0, 10)])) is none
expect top_source_share(parts_of([(1, 10), (2, 10)])) == 0.6667

test "evenness is 1 minus DP, as Gries defines it" (drawn: List<(u8, u16)>) {
  parts = drawn.map(((uses, others)) => Part { uses, words: 1 + Int(uses) + others })
  share = evenness(parts) else return
  (uses, words) = (F64(parts.sum(it => it.uses)), F64(parts.sum(it => it.words)))
  dp = parts.sum(it => (F64(it.uses) / uses - F64(it.words) / words).abs()) / 2.0
  expect (F64(share.units) - 10_000.0 * (1.0 - dp)).abs() <= 0.500_001
}
