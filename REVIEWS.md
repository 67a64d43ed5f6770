# Reviews

## 2027-01-07, at 7ec6abb
### Bug: puzzles that share a border take more memory than their file
A million 30 by 30 puzzles have the same border of five rings, around 20 by 20 cells of noise. No two are identical, and the run finds no pair. This writes the file, of 945 MB:

    import random
    r = random.Random(1)
    rings = ["".join("#."[min(x, y, 29 - x, 29 - y) % 2] for x in range(30)) for y in range(30)]
    noise = lambda: f"{r.getrandbits(20):020b}".replace("0", ".").replace("1", "#")
    for n in range(1_000_000):
        rows = [s[:5] + noise() + s[25:] if 5 <= y < 25 else s for y, s in enumerate(rings)]
        print(f"puzzle p{n}", *rows, sep="\n")

Run `tmp/main --from big.txt --weed --save kept.txt` under `/usr/bin/time`.
- **Right answer:** a peak of less than 945 MB. Rule 7 in NOTES.md, from the ticket "Weed a publisher's own catalog", promises less memory than the file's size. Its one exception is for thousands of copies of a picture. README.md's limit on holding every pair doesn't apply either, as there are none.
- **What it did:** it peaked at 1,030 to 1,070 MB in four runs, with no warning, and took 20 seconds on four cores. The output was right.
- It grows with the shared part. Plain noise takes 460 MB, three rings 720 MB and four 870 MB. One fixed random border around 14 by 14 cells of noise takes 1,670 MB and 44 seconds, still with no pair.

### For the owner to decide
1. **Should weeding do better on a large catalog whose puzzles share a frame?** With a million puzzles, each a one-cell frame around four random rectangles, the search missed about 45% of the close pairs at the default threshold. README.md's Limits give only 4%. The summary does report the high rate, and all 2,000 added copies with one cell flipped were caught. With 20,000 such puzzles of 15 by 15, weeding left 96 close pairs, and weeding that result dropped 20 more puzzles.
2. **Should `--cleared` be allowed twice?** With `--cleared a.txt --cleared b.txt --weed --save book.txt`, the first list is ignored without a word. A puzzle that it cleared was dropped, and the exit code was 0. A second `--from` replaces the first too.
3. **Should `--save` refuse the `--cleared` file?** If both name one file, the editor's list is replaced by the catalog, with exit code 0. NOTES.md allows it.
4. **Should weeding in place notice that the file has changed?** A catalog that was replaced during `--from book.txt --weed --save book.txt` was overwritten with the old one's kept puzzles, with exit code 0.
5. **Should identical puzzles be clearable?** This is the open question in NOTES.md. A listed identical pair is weeded as README.md says, and nothing in the output says that its line was ignored.

### What was tried, with no other bug
- 600 random catalogs against an independent model: pairs, miss counts, clearing, weeding and saving in place. They had grids from 1 by 1 to 30 by 30, blank and solid ones, ties, odd names, both line endings, and thresholds from 1 to 100.
- Malformed lists, each kind of file given as the other, pipes, links, folders, odd file names and the extremes of the options. A catalog that's cut at the end of a row is read as a shorter one, which the format can't tell.
- A full or closed output, a save that fails partway, and two saves at once. Ctrl-C or a kill during a save leaves the old file, and a hidden temporary one beside it.
- Over a dozen kinds of million-puzzle file, including small, sparse and mostly inked puzzles, and 5,000 identical ones, which take the 1.1 GB that README.md gives.
- The confidence interval on a crowded catalog, which held the true rate in all of 200 samples.
