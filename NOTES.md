# Notes

## Rules that must always hold
These hold for a file as they do for a generated catalog.
1. Every reported pair is of two different puzzles that really meet the threshold, and is reported once. A dropped puzzle and the kept one that its line names are such a pair.
2. Identical puzzles are always caught, however crowded their buckets are, and even if `--cleared` lists them.
3. Each puzzle sits in exactly one bucket per band.
4. The miss rate is honest: it's measured against exhaustive comparison, and says how little a small sample shows. Even where the search finds a large family, at most about 5 seeds in 100 give a false interval.
5. The same options give the same pairs, on any number of cores. For a file, neither `--seed` nor `--sample` changes them. The order of the `--cleared` file's lines, and of the two names in a line, makes no difference to the output.
6. A million puzzles take seconds, and a few hundred bytes of index each at most. A million of 30 by 30 are read, weeded and saved in less memory than the file's size. Identical puzzles and shared borders never make it more, though millions of pairs of different pictures can.
7. After weeding, no two kept puzzles are identical, or a pair that the search found and that isn't cleared.
8. Clearing a pair hides no other pair.
9. A saved puzzle reads back with the same name, size and cells.
10. A run that fails leaves the `--save` file as it was.
11. No run overwrites a list of cleared pairs that it was given, or ignores one.

## Other rules that a user would notice
### Generated catalogs
- Puzzles are numbered from 0. A catalog has from 1 to 4,294,967,295, since the index keeps a number in 32 bits.
- Each planted copy has an original of its own. Its number of flips is chosen evenly from 0 to `--edits`, so some copies are identical, and by default about half fall below the threshold.

### Pairs
- A pair that's exactly at the threshold is reported. The printed similarity is rounded down.
- Three identical puzzles are reported as three pairs, and not as a group. If two pictures are paired, so is every puzzle that has one with every puzzle that has the other.
- A bucket's size counts every puzzle in it. In a crowded one, `comparisons` counts just the first puzzle with each picture.

### The miss rate
- A `--sample` that's larger than the catalog takes all of it. Each pair that has a sampled puzzle counts once, whichever of the two comes first.
- If the sample has no close pairs, as with `--sample 0`, the miss rate is given as unknown, even if the sample is the whole catalog.
- The confidence interval is widened where a sampled puzzle has several lookalikes, since those tend to be missed together. Its ends are rounded outward to a tenth of a percent, and the rate to the nearest.

### Reading files
- Both kinds of file are read strictly. A byte-order mark, a line of spaces, a space after a name or a row, and a CR with no LF are all malformed. So is a name in the `--cleared` file that no catalog could have.
- A line whose first word is `puzzle` ends the puzzle before it, even if its own name is bad. So if that puzzle has no rows, it's the one at fault. If both files are bad, the message is about the catalog.
- Two grids of different sizes are identical if they differ only by paper at the right and the bottom.

### Saving and exiting
- `--save` follows a link, and refuses what it can't replace whole, such as a pipe or a device. If it only becomes the `--cleared` file during the run, the save fails.
- Once the `--save` file has been replaced, the run succeeds. If its folder then can't be synced, there's a warning, as a power cut could still bring back the old file. So could one just after a save through a link to another folder.
- The exit code is 0 whether or not there are pairs, 2 for a bad option or a bad `--from` or `--cleared` file, 1 if the output, the summary or the `--save` file couldn't be written, and 102 if memory runs out, unless the system kills the run first. If the system refuses the memory for a generated catalog's index, that's 102 at once.
