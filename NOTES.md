# Notes

## Open questions
- Is a shifted, mirrored or inverted picture a lookalike? The spec doesn't say. Here a patch includes its position, so such a copy isn't reported, or counted as a miss. A shift of one cell scores about 15%, a mirror image 12% and a negative 0%. Catching them would take other patches, or indexing each variant.
- The spec gives no similarity threshold. The default is 75%, and the bands are sized for it. They miss about 4% of the pairs from 75% to 76%, and two thirds of all pairs at `--threshold 50`. Should a lower threshold choose shorter bands? That would cost time and index.
- Must each puzzle have just one solution? That isn't checked, and at least 43 of 100 that were tried have more. Two pictures with the same clues count as identical only if their cells are too.
- Does "a few hundred bytes of index per puzzle" cover the search's working memory? Here it doesn't. The index is 128 bytes a puzzle, but the whole run takes over 500 at `--threshold 53`. Remembering fewer compared pairs would lower that, and repeat some comparisons.

## Rules that must always hold
1. Every reported pair really meets the similarity threshold.
2. Identical puzzles are always caught, however crowded their buckets are.
3. Each puzzle sits in exactly one bucket per band.
4. No pair is reported twice, and no puzzle is paired with itself.
5. The miss rate is honest: it's measured against exhaustive comparison, and says how little a small sample shows.
6. The same options give the same pairs, on any number of cores.
7. A million puzzles take seconds, and a few hundred bytes of index each at most.

## Other rules that a user would notice
- Puzzles are numbered from 0. A catalog has from 1 to 4,294,967,295, since the index keeps a number in 32 bits.
- Each planted copy has an original of its own. Its number of flips is chosen evenly from 0 to `--edits`, so some copies are identical, and by default about half fall below the threshold.
- A pair that's exactly at the threshold is reported. The printed similarity is rounded down.
- Three identical puzzles are reported as three pairs, and not as a group.
- A `--sample` that's larger than the catalog takes all of it. If the sample has no close pairs, as with `--sample 0`, the miss rate is given as unknown.
- The confidence interval is widened where a sampled puzzle has several lookalikes, since those tend to be missed together. Its ends are rounded outward to a tenth of a percent, and the rate to the nearest.
- The exit code is 0 whether or not there are pairs, 2 for a bad option, 1 if the pairs or the summary couldn't be written, and 102 if memory runs out, unless the system kills the run first.
