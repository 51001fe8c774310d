# How New Words Spread

An HTTP service that counts words and phrases in dated passages. SPEC.md describes it.
