# Notes

## Open questions
- Is a shifted, mirrored or inverted picture a lookalike? The spec doesn't say. Here a patch includes its position, so such a copy usually isn't one.
- The spec gives no similarity threshold. The default is 75%, and the bands are sized for it.

## Rules that must always hold
1. Every reported pair really meets the similarity threshold.
2. Identical puzzles are always caught, however crowded their buckets are.
3. Each puzzle sits in exactly one bucket per band.
4. No pair is reported twice, and no puzzle is paired with itself.
5. The miss rate is honest: it's measured against exhaustive comparison, and says how little a small sample shows.
6. The same options give the same pairs, on any number of cores.
7. A million puzzles take seconds, and a few hundred bytes of index each at most.
