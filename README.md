# Nonogram Lookalike Finder

A command that sifts generated nonograms for near-duplicates. SPEC.md describes it.
