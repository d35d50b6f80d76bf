# Notice Fragment Year Merger

A library for Rust programs that merges components' notice fragments into one notice. SPEC.md describes it.
