# Reviews

## 2027-01-07, second review, at ca2bd16
The code hasn't changed since the first review, below, so its bug and its questions still stand.

### Bug: one family of lookalikes makes the miss rate's "95% confidence" false
The catalog is the default million, plus 500 variants of one picture, each with two cells flipped. Run `tmp/main --save gen.txt`, and then this, with its output in family.txt:

    import random
    r = random.Random(1)
    first = open("gen.txt").read(2000).split("\n")[1:31]
    for n in range(500):
        rows = [list(row) for row in first]
        for _ in range(2):
            x, y = r.randrange(30), r.randrange(30)
            rows[y][x] = "#" if rows[y][x] == "." else "."
        print(f"puzzle v{n}", *map("".join, rows), sep="\n")

Then run `cat family.txt gen.txt > book.txt` and `tmp/main --from book.txt`.
- **Right answer:** an interval that holds 45.4% for about 95 seeds in 100, or a summary that says it can't tell. The search misses 68,145 of the 150,105 close pairs. Rule 5 in NOTES.md says that the miss rate is honest, and "says how little a small sample shows". The ticket "Weed a publisher's own catalog" extends that to files, and the owner has since said that a real catalog can have thousands of copies of one picture.
- **What it did:** it printed `miss rate:   about 1.0% (0.1% to 5.4%, with 95% confidence)`, with no warning.
- **It isn't one unlucky sample.** With the family at the end of the file, the interval left out the true rate for 37 of seeds 1 to 100, and none of those 37 reached above 8%. Seed 13 gives `about 0.0% (0.0% to 3.4%, with 95% confidence)`.
- The true counts are from `--sample 1000500` on that second file, which takes about 18 minutes. An independent comparison of the 500 variants alone agrees: 67,735 of their 124,750 pairs aren't printed.
- Weeding suffers less than the list of pairs. It keeps the original and three variants, which are all 86% to 93% alike.

### For the owner to decide
1. **Does the accepted limit on memory cover a few dozen copies each of many pictures?** Rule 7's exception is only for thousands of copies of one, though README.md does say that every pair is held in memory. A 946 MB file of a million puzzles, with each picture there 20 times, was weeded in about 950 MB. With each there 50 times, it took 1.9 GB. Ten times fits, in 630 MB.
2. **Should weeding do better on one large family of near copies?** With 20,000 variants of one picture added to the million, each with four cells flipped, it kept 111 of them. With 100,000 it kept 458, and took 3.7 GB for a 1 GB file. The summary did report miss rates of 95% and 99%. This is the first review's question 1 for another kind of catalog.
3. **Should `--save` refuse the file that standard output goes to?** With `--weed --save out.txt > out.txt`, the catalog replaces the list of what was dropped, and the exit code is 0.

### What was tried, with no other bug
- The interval on 200,000 generated pictures, at five thresholds from 30 to 75, with 40 seeds each. It held the true rate 191 times in 200.
- Generated catalogs of 10 and 40 million, and of 22 sizes at the edges of sheets, batches and blocks, with extreme `--copies` and `--edits`. Each of the 22 gave the same pairs when it was saved and read back.
- A file of a million at twelve thresholds from 1 to 100. Only threshold 1 took more memory than the file, by holding 16 million pairs. Its drops were the same on 1, 16 and 64 threads.
- Two runs without AVX-512, under valgrind, which gave the same output.
- Near copies of puzzles from 5 by 5 to 15 by 15, of which at most 3.4% were missed.
- Errors injected into the built program's reads, writes, syncs, closes and rename, and signals while it read. Each left the old file, apart from a failed sync of the folder, which gave the warning in NOTES.md.
- A catalog trickled through a pipe, with CR LF and the longest names, and a slow reader of the output. Both pipes were non-blocking.
- Saving over a private file, which stays private, over a hard link, and to a name of 255 bytes. Odd spellings of the options.

## 2027-01-07, at 7ec6abb
### Bug: puzzles that share a border take more memory than their file
A million 30 by 30 puzzles have the same border of five rings, around 20 by 20 cells of noise. No two are identical, and the run finds no pair. This writes the file, of 945 MB:

    import random
    r = random.Random(1)
    rings = ["".join("#."[min(x, y, 29 - x, 29 - y) % 2] for x in range(30)) for y in range(30)]
    noise = lambda: f"{r.getrandbits(20):020b}".replace("0", ".").replace("1", "#")
    for n in range(1_000_000):
        rows = [s[:5] + noise() + s[25:] if 5 <= y < 25 else s for y, s in enumerate(rings)]
        print(f"puzzle p{n}", *rows, sep="\n")

Run `tmp/main --from big.txt --weed --save kept.txt` under `/usr/bin/time`.
- **Right answer:** a peak of less than 945 MB. Rule 7 in NOTES.md, from the ticket "Weed a publisher's own catalog", promises less memory than the file's size. Its one exception is for thousands of copies of a picture. README.md's limit on holding every pair doesn't apply either, as there are none.
- **What it did:** it peaked at 1,030 to 1,070 MB in four runs, with no warning, and took 20 seconds on four cores. The output was right.
- It grows with the shared part. Plain noise takes 460 MB, three rings 720 MB and four 870 MB. One fixed random border around 14 by 14 cells of noise takes 1,670 MB and 44 seconds, still with no pair.

### For the owner to decide
1. **Should weeding do better on a large catalog whose puzzles share a frame?** With a million puzzles, each a one-cell frame around four random rectangles, the search missed about 45% of the close pairs at the default threshold. README.md's Limits give only 4%. The summary does report the high rate, and all 2,000 added copies with one cell flipped were caught. With 20,000 such puzzles of 15 by 15, weeding left 96 close pairs, and weeding that result dropped 20 more puzzles.
2. **Should `--cleared` be allowed twice?** With `--cleared a.txt --cleared b.txt --weed --save book.txt`, the first list is ignored without a word. A puzzle that it cleared was dropped, and the exit code was 0. A second `--from` replaces the first too.
3. **Should `--save` refuse the `--cleared` file?** If both name one file, the editor's list is replaced by the catalog, with exit code 0. NOTES.md allows it.
4. **Should weeding in place notice that the file has changed?** A catalog that was replaced during `--from book.txt --weed --save book.txt` was overwritten with the old one's kept puzzles, with exit code 0.
5. **Should identical puzzles be clearable?** This is the open question in NOTES.md. A listed identical pair is weeded as README.md says, and nothing in the output says that its line was ignored.

### What was tried, with no other bug
- 600 random catalogs against an independent model: pairs, miss counts, clearing, weeding and saving in place. They had grids from 1 by 1 to 30 by 30, blank and solid ones, ties, odd names, both line endings, and thresholds from 1 to 100.
- Malformed lists, each kind of file given as the other, pipes, links, folders, odd file names and the extremes of the options. A catalog that's cut at the end of a row is read as a shorter one, which the format can't tell.
- A full or closed output, a save that fails partway, and two saves at once. Ctrl-C or a kill during a save leaves the old file, and a hidden temporary one beside it.
- Over a dozen kinds of million-puzzle file, including small, sparse and mostly inked puzzles, and 5,000 identical ones, which take the 1.1 GB that README.md gives.
- The confidence interval on a crowded catalog, which held the true rate in all of 200 samples.
