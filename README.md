# Nonogram Lookalike Finder

Generates a million 30 by 30 nonograms, plants lightly altered copies among them, and prints the pairs that look alike. That takes about 0.6 seconds on four cores with AVX-512, and three million take about 1.6. Without AVX-512 it takes about 1.6 times as long. It can also weed a catalog of your own.

    stet build -o tmp/lookalikes
    tmp/lookalikes > tmp/pairs.txt
    tmp/lookalikes --puzzles 1000 --draw | head -31    # a pair, side by side
    tmp/lookalikes --help

Each line of output is a pair: the two puzzles' numbers, their similarity, and the patches that they share out of all that they have, as in `8 732 96.2% 380/395`. A summary goes to standard error:

    puzzles:     1,000,000, including 50,000 planted copies
    index:       128 bytes a puzzle, with 149 crowded buckets
    comparisons: 16,539,125
    pairs:       24,726 at 75% similarity or more
    planted:     missed 129 of 24,848 close pairs
    sample:      missed 3 of 88 close pairs, comparing 2,000 puzzles with all others
    miss rate:   about 3.4% (1.1% to 9.6%, with 95% confidence)

The miss rate comes from the sample alone, and a larger `--sample` sharpens it. This one was unlucky: seeds 2 to 21 average 0.5%, as the planted copies do. If the sample is the whole catalog, the rate is measured on all pairs, and has no interval.

**A large family widens the interval.** A family is a group of puzzles that the pairs found link together, and one of a few hundred can hold most of a catalog's pairs and be left out of the sample. So if the sample has fewer than 10 puzzles of a family of 20 or more, it's taken to be worth at most C / 2P unrelated pairs. P is the most pairs that were found in any such family, and C is the catalog's close pairs, going by the sample. The rate itself is still the sample's.

A sample still can't see a family of which the search found few pairs or none, or a small knot of near copies that's linked to a much larger family. The interval can be false for those.

## Weeding your own catalog
    tmp/lookalikes --from book.txt --weed --save book.txt

**`--from FILE`** reads the puzzles, and the output then gives their names. Each is a line `puzzle NAME`, and then 1 to 30 rows of `#` (ink) and `.` (paper), all of one width from 1 to 30:

    puzzle small-boat
    ..#..
    #####
    .###.

A name is 1 to 64 ASCII letters, digits, `-`, `_` or `.`, and no two are the same (case counts). Empty lines are ignored, and lines end in LF or CR LF. A smaller grid is compared and drawn at the top left of a blank 30 by 30. `--seed` draws the sample from the whole file, and `--puzzles`, `--copies` and `--edits` are refused, even at their default values. A bad file exits with 2, and the message gives its first line at fault.

**`--weed`** prints what to drop, as in `drop cat-2 keep cat 91.9% 364/396`. Going in order, it drops each puzzle that the search paired with an earlier one that's kept. The line names the most similar of those, or the earliest on a tie. `--draw` has the dropped one on the left. The summary counts every pair that was found.

**`--save FILE`** writes the puzzles in the same form, or with `--weed` just the kept ones. It's written last, and replaced whole or not at all. Both options work on a generated catalog too, whose names are its numbers.

**`--cleared FILE`** lists the pairs that an editor has looked at and allowed, and needs `--from`. Each line is two names in either order, with one space between them, as in `cat cat-2`. Names, empty lines, line endings and errors are as in a catalog, but the file may be empty.
- A cleared pair isn't printed or drawn, and weeding goes as though the search hadn't paired the two. Either can still be dropped in favor of another puzzle.
- The summary counts them on a `cleared` line, and not under `pairs`.
- One list can serve many catalogs. A line does nothing if it names a puzzle that isn't there, names one twice, repeats another, or gives two that the search didn't pair.
- **Identical puzzles can't be cleared.** They're printed and weeded even if they're listed.

Giving `--from`, `--cleared` or `--save` twice is a bad option, even with the same file. So is saving to the `--cleared` file, however its path is spelled or linked. The run exits with 2, prints no pair and changes no file.

A million of the generated pictures make a file of 945 MB, which is read, weeded and saved in about 4 seconds and 350 MB. A million of random noise, with the longest names, take about 7 seconds and 570 MB. Identical copies add 120 MB at most, however many pairs they make, unless those are printed. A million that share a border around noise take 8 to 20 seconds and under 500 MB. A `--cleared` list of a million lines adds 1 to 3 seconds and about 30 MB.

## Limits
- Shifted, mirrored and inverted pictures aren't lookalikes. They're neither reported nor counted as misses.
- The default threshold is 75, and the bands are fixed to suit it. They miss about 4% of the pairs from 75% to 76%, and two thirds of all pairs at `--threshold 50`. Weeding can keep both puzzles of a missed pair.
- Weeding can leave lookalikes among puzzles that share a frame, or in a large family of near copies.
- Identical puzzles can't be cleared.
- Apart from the `--cleared` file, `--save` replaces whatever is there, even a file that changed or was saved by another run during this one, or that standard output goes to.
- Solutions aren't checked for uniqueness.
- The index's budget of a few hundred bytes a puzzle doesn't cover working memory.
- Millions of pairs of different pictures take memory, even with `--weed`. Adding 20,000 near copies of one picture to that file of a million makes 10 million pairs, and takes about 870 MB. Without `--weed`, every pair that's printed is held too.
- So is every listed pair of the catalog's puzzles. Ten million of them bring that file's run to about 13 seconds and 640 MB.

## How it works
| Step | What was chosen | In src/ |
|-|-|-|
| Pictures | Random scenes, painted 16 at a time. A copy has up to 16 cells flipped along its outlines. Only those changes are stored, and a picture is painted again when it's wanted | scenes, canvas, dice, catalog, plants, changes |
| Patches | Each 3 by 3 window that has both ink and paper, with its position. Similarity is shared patches over all patches | patches, similarity |
| Batches | Similar pictures are taken 512 at a time, with a bit for each. A patch that many of them have is listed and hashed once | batch, census, ranking |
| Signatures | One hash for each patch, the least in each of 192 bins, and 4 bits kept of each. An empty bin borrows from others, in a fixed random order | signature |
| Buckets | 24 bands of 8 bins. Each band has as many buckets as puzzles. One band at a time, they're split into parts that fit the cache, counted, and packed end to end | homes, index, sorter, buckets |
| Copies | Puzzles whose sketches hash alike are compared, to find each picture's first copy. The search pairs first copies, and the other copies' pairs are only listed when they're wanted | twins, pairing |
| Search | Every pair in a bucket is compared. Their sketches give a bound on their similarity, and unless that rules them out, their pictures are compared exactly. A bucket of more than 65 is crowded: its different pictures are sorted, and each is compared with the next 64 | search, sketch, pairs |
| Miss rate | The first 2,000 puzzles, or 2,000 drawn at random from a file, are compared with all others, without the index. A batch, or a group in it, is passed over only where a bound shows that none of it is close | selection, sampler, misses |
| Clearing | The listed pairs are taken out of what the search found, once the misses have been counted | cleared |
| Weeding | One pass over the kept puzzles' pairs, in order | weeding |
| Files | Read a line at a time, keeping each puzzle's name, size and 120 bytes of picture. Saved to a temporary file, which is then renamed | lines, book, label |

For each of a million puzzles, the index has 64 bytes of sketch, 60 for its bucket in each band, and 4 for its number. The 60 grow by 3 each time that the catalog doubles. Sorting the band that's being searched takes 4 more, which the summary leaves out. The whole run peaks at about 150 MB, or 450 MB for three million.

Below a `--threshold` of about 65, sketches rule out less, and the run takes more time and memory. For a generated catalog it remembers the pairs that it has compared exactly, or if they're too many, keeps the pictures instead, at 120 bytes each. A million puzzles take about 300 MB in all from 53 down to 30, and 1.1 GB at 1, where there are 16 million pairs to print.

## What's proved
These hold for any options and either kind of catalog, in any run that doesn't crash or run out of memory. Similarity is defined a cell at a time, in src/similarity.stet. The claims are on `run`, in src/main.stet, unless a rule names another function.
- Every reported pair is of two different puzzles that meet the threshold, and its patch counts are right.
- The pairs are in the catalog's order, and none is reported twice.
- Any two identical puzzles are reported as a pair, even from a crowded bucket, and even if they're listed as cleared.
- Two puzzles that meet the threshold are always found if they share a bucket of at most 65 puzzles. Other near matches can be missed.
- Clearing a pair hides no other. A pair that's found is left out of the report and of weeding if it's listed and its puzzles differ, and never otherwise. The summary's `pairs` counts those that stay, and `cleared` those that are left out.
- The sample's counts of close and missed pairs are the same as if each sampled puzzle were compared with every other. A cleared pair isn't a miss.
- In each band, each puzzle is in exactly one bucket, once. Which one depends only on its picture and on how many puzzles there are (`Index.of`, `Index.load_band`, `Sorter.part`).
- A puzzle's picture is the same every time that it's used in a run (`Catalog.pictures`, `Catalog.paint`).
- Weeding either keeps or drops each puzzle. No two kept puzzles are identical, or a pair that was found and isn't cleared (`print_findings`).
- A puzzle is only dropped in favor of an earlier kept one, with which it meets the threshold. Of those that it was paired with and not cleared with, that's the most similar, or the earliest on a tie (`print_findings`).
- The puzzles chosen for saving are the kept ones, or all of them without `--weed`. Saving starts only once the output and the summary are written, and after a save that succeeds the run can't fail.
- With `--cleared`, the catalog is only saved if the system has just said that the `--save` path and the list aren't the same file.
- A row's cells are spelled so that they read back the same (`cells_read_back`).
- If writing the pairs or the summary fails, or saving reports a failure, the exit code is 1. If reading either input file reports a failure, it's 2, and no pair is printed (`run`, `main`).

**The proofs start once the files have been read, and stop at the choice of what to print and save.** It's only tested that the files are read rightly, that all of what's chosen is printed or saved under the right names, and that reading and saving report a bad file or a failed save.

Nor do they say that a generated picture or a choice of bucket is a good one. The claims use the code's own hash, bands, order of borrowing, and outlines of ovals and wedges.

The longer lemmas are in src/proofs/. A change to a scene has to be made in src/proofs/scenes.stet too.

## What's checked as it runs
If one of these fails, the run crashes before it prints anything.
- That indexing gave each puzzle exactly one slot, and lost no batch. The proofs above rely on this check.
- That each home which the sorter is given is one of its buckets.

Indexes and arithmetic that aren't proved safe are checked too. It isn't proved that a run never crashes.

## What's only tested
- That near matches usually share a bucket, and which of them a crowded bucket finds. The signatures and the search are compared with plain versions, and the million-puzzle run has to miss under 1% of its close planted copies.
- That the catalog follows `--seed`, `--copies` and `--edits`.
- What the scenes look like, how the copies are planted, and that the sample is a fair one.
- Reading a catalog or a list of cleared pairs, and finding its first fault.
- That a repeated `--from`, `--cleared` or `--save` is a bad option, and so is saving to the `--cleared` file, by any spelling or link.
- That the order of the list's lines, and of the names in a line, doesn't change the output.
- That a whole saved puzzle reads back with the same name, size and cells.
- That a save which fails leaves the old file, and that a kill or a power cut leaves the old one or the new one. These are tried on a simulated disk.
- That `--seed` and `--sample` don't change a file's pairs.
- That a file of a million puzzles takes less memory than its size, even with identical copies or shared borders, and that a catalog whose index can't fit fails at once.
- Working out the miss rate and its confidence interval from the sample's counts, and that rounding never narrows the interval.
- Finding the families, and that at most 5 seeds in 100 give a false interval for the five catalogs in test/interval_with_any_family.sh.
- The summary's other figures, including the misses among planted copies and the size of the index.
- Turning the pairs and the summary into text, and getting the same output on one core as on several.
- That the answers stay the same, for the seven runs in test/answers_stay_the_same.sh.
