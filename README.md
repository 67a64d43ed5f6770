# Nonogram Lookalike Finder

This command is for puzzle publishers and their editors, who want to catch lookalike nonograms before their readers do. It reads a catalog, which may have millions of puzzles, prints the pairs that look alike, and can weed them out. It can also generate a catalog with lookalikes planted in it, which shows how well it does.

Two puzzles' similarity is the share of their small patches that they have in common, and a pair is reported if that's at least `--threshold` percent, which is 75 by default. Every reported pair really meets the threshold, and identical puzzles are always caught. The search is fast because it doesn't compare every pair, so it can miss some near matches, and it estimates how many.

## Weeding a catalog
Run these commands from the project's top folder. They build the program, write a catalog of three puzzles, and weed it.

```sh
stet build -o tmp/lookalikes
cat > tmp/book.txt <<'END'
puzzle four-stars
#...#
.....
.....
.....
#...#

puzzle boat
..#..
#####
.###.

puzzle three-stars
#...#
.....
.....
.....
#....
END
tmp/lookalikes --from tmp/book.txt --weed --save tmp/weeded.txt
```

The last command prints the line below, and a summary on standard error. The two puzzles share 27 of the 36 patches that they have between them. The file tmp/weeded.txt gets four-stars and the boat.

    drop three-stars keep four-stars 75.0% 27/36

Without `--weed`, it prints each pair, as in `four-stars three-stars 75.0% 27/36`. With `--draw`, it also draws the two side by side. `tmp/lookalikes --help` lists every option.

**`--from FILE`** reads the catalog. Each puzzle is a line `puzzle NAME`, and then 1 to 30 rows of `#` (ink) and `.` (paper), all of one width from 1 to 30. A name is 1 to 64 ASCII letters, digits, `-`, `_` or `.`, and no two are the same (case counts). Empty lines are ignored, and lines end in LF or CR LF. A smaller grid is compared and drawn at the top left of a blank 30 by 30. If the file is bad, the message gives its first line at fault.

**`--weed`** goes through the catalog in order, and drops each puzzle that the search paired with an earlier one that's kept. The line names the most similar of those, or the earliest on a tie, and `--draw` has the dropped one on the left. The summary counts every pair that was found.

**`--save FILE`** writes the puzzles in the same form, or with `--weed` just the kept ones. It may be the `--from` file. It's written last, and replaced whole or not at all.

**`--cleared FILE`** lists the pairs that an editor has looked at and allowed, and needs `--from`. Each line is two names in either order, with one space between them, as in `three-stars four-stars`. Names, empty lines, line endings and errors are as in a catalog, but the file may be empty.
- A cleared pair isn't printed or drawn, and weeding goes as though the search hadn't paired the two. Either can still be dropped in favor of another puzzle.
- The summary counts such pairs on a `cleared` line, and not under `pairs`. They were found, so they don't change the sample's counts or the miss rate.
- One list can serve many catalogs. A line does nothing if it names a puzzle that isn't there, names one twice, repeats another, or gives two that the search didn't pair.

Giving `--from`, `--cleared` or `--save` twice is a bad option, even with the same file, though any other option just takes its last value. Saving to the `--cleared` file is a bad option too, however its path is spelled or linked. The run then exits with 2, prints no pair and changes no file.

## Trying it on a generated catalog
Without `--from`, the program generates a million 30 by 30 puzzles, and plants lightly altered copies among them. Their names are their numbers, and they can be weeded and saved too.

```sh
tmp/lookalikes > tmp/pairs.txt
tmp/lookalikes --puzzles 1000 --draw | head -31
```

`--seed` chooses the catalog, and `--puzzles`, `--copies` and `--edits` shape it. Those three are refused with `--from`, even at their default values. The first command above gives this summary:

    puzzles:     1,000,000, including 50,000 planted copies
    index:       128 bytes a puzzle, with 149 crowded buckets
    comparisons: 16,539,125
    pairs:       24,726 at 75% similarity or more
    planted:     missed 129 of 24,848 close pairs
    sample:      missed 3 of 88 close pairs, comparing 2,000 puzzles with all others
    miss rate:   about 3.4% (1.1% to 9.6%, with 95% confidence)

## The miss rate
The program compares a sample of puzzles with all the others, and counts the close pairs that the search missed. The sample is a generated catalog's first puzzles, or is drawn from the whole of a file by `--seed`. The miss rate comes from the sample alone, and a larger `--sample` sharpens it. The one above was unlucky: seeds 2 to 21 average 0.5%, as the planted copies do. If the sample is the whole catalog, the rate is measured on all pairs, and has no interval.

**A large family widens the interval.** A family is a group of puzzles that the pairs found link together, and one of a few hundred can hold most of a catalog's pairs and be left out of the sample. So if the sample has fewer than 10 puzzles of a family of 20 or more, it's taken to be worth at most C / 2P unrelated pairs. P is the most pairs that were found in any such family, and C is the catalog's close pairs, going by the sample. The rate itself is still the sample's.

## Limits
- Shifted, mirrored and inverted pictures aren't lookalikes. They're neither reported nor counted as misses.
- The search's bands are fixed to suit the default threshold. They miss about 4% of the pairs from 75% to 76%, and two thirds of all pairs at `--threshold 50`.
- Weeding can keep both puzzles of a missed pair. That's likeliest among puzzles that share a frame, or in a large family of near copies.
- A sample can't see a family of which the search found few pairs or none, or a small knot of near copies that's linked to a much larger family. The interval can be false for those.
- Identical puzzles can't be cleared. They're printed and weeded even if they're listed.
- Apart from the `--cleared` file, `--save` replaces whatever is there. That includes a file that changed or was saved by another run during this one, and the file that standard output goes to.
- Solutions aren't checked for uniqueness.
- The index's budget of a few hundred bytes a puzzle doesn't cover working memory. Each pair of different pictures that's found takes memory, even with `--weed`. So does each pair that's printed without `--weed`, and each pair of the catalog's puzzles that `--cleared` lists.

## Time and memory
These figures are for four cores with AVX-512. Without it, the generated million take about 1.6 times as long. Each file is read, weeded and saved.

| Catalog | Seconds | Peak memory |
|-|-|-|
| A million generated puzzles | 0.6 | 150 MB |
| Three million | 1.6 | 450 MB |
| A million, at a `--threshold` from 53 down to 30 | 1.5 to 3 | 300 MB |
| A million at `--threshold 1`, which prints 16 million pairs | 10 | 1.1 GB |
| The million as a file, of 945 MB | 4 | 350 MB |
| That file, with a `--cleared` list of a million lines | 5 to 7 | 380 MB |
| That file, with ten million of its pairs listed | 13 | 640 MB |
| That file and 20,000 near copies of one picture, which make 10 million pairs | 8 | 870 MB |
| A file of a million puzzles of noise, with the longest names | 7 | 570 MB |
| A file of a million that share a border around noise | 8 to 20 | under 500 MB |

Identical puzzles add 120 MB at most, however many pairs they make, unless those are printed. Below a `--threshold` of about 65, fewer pairs are ruled out cheaply, so a run takes more time and memory.

For each of a million puzzles, the index has 64 bytes of sketch, 60 for its bucket in each band, and 4 for its number. The 60 grow by 3 each time that the catalog doubles. Sorting the band that's being searched takes 4 more, which the summary leaves out. A picture that's stored takes 120.

## How it works
In the code, a *copy* is a puzzle that the generator planted, and *twins* are any identical puzzles. Start at `run`, in src/main.stet. NOTES.md has the rules that a change must keep.

| Step | What it does | In src/ |
|-|-|-|
| The command | It reads the options, loads a catalog, surveys it for pairs, prints them and saves what's left. | main, options, loading, survey, printing, report |
| Files | A file is read a line at a time, and each puzzle's name, size and picture are stored. A save writes a temporary file, and then renames it. | catalog, lines, book, label |
| Generating | Random scenes are painted 16 at a time. A copy has up to 16 cells flipped along its outlines. Only those changes are stored, and a picture is painted again when it's wanted. | generator, painter, scenes, canvas, dice, plants, changes |
| Patches | A patch is a 3 by 3 window that has both ink and paper, with its position. | patches, similarity |
| Batches | Similar pictures are taken 512 at a time, with a bit for each. A patch that many of them have is listed and hashed once. | batch, census, ranking |
| Signatures | Each patch has one hash, and 4 bits are kept of the least in each of 192 bins. An empty bin borrows from others, in a fixed random order. | signature |
| Buckets | There are 24 bands of 8 bins, each with as many buckets as puzzles. One band at a time, they're split into parts that fit the cache, counted, and packed end to end. | homes, index, sorter, buckets |
| Twins | Puzzles whose sketches hash alike are compared, to find the first with each picture. The search pairs just those, and their twins' pairs are only listed when they're wanted. | twins, pairing |
| Leads | Every pair in a bucket is compared by its sketches, which give a bound on its similarity. A pair that isn't ruled out is a lead. | search, leads, sketch |
| Matches | A lead's pictures are compared exactly. A bucket of more than 65 is crowded, so its different pictures are sorted, and each is compared with just the next 64. | confirming, matches, pairs |
| Miss rate | The sample is compared with all others, without the index. A batch, or a group in it, is passed over only where a bound shows that none of it is close. | selection, sampler, misses |
| Clearing | The listed pairs are taken out of what the search found, once the misses have been counted. | cleared |
| Weeding | It makes one pass over the kept puzzles' pairs, in order. | weeding |

## What's proved
`stet prove --thorough` proves the rules below. They hold for any options and either kind of catalog, in any run that doesn't crash or run out of memory. Similarity is defined a cell at a time, in src/similarity.stet. The claims are on `run`, in src/main.stet, with their terms in src/proofs/main.stet, unless a rule names another function.
- Every reported pair is of two different puzzles that meet the threshold, and its patch counts are right.
- The pairs are in the catalog's order, and none is reported twice.
- Any two identical puzzles are reported as a pair, even from a crowded bucket, and even if they're listed as cleared.
- Two puzzles that meet the threshold are always found if they share a bucket of at most 65 puzzles. Other near matches can be missed.
- Clearing a pair hides no other. A pair that's found is left out of the report and of weeding if it's listed and its puzzles differ, and never otherwise. The summary's `pairs` counts those that stay, and `cleared` those that are left out.
- The sample's counts of close and missed pairs are the same as if each sampled puzzle were compared with every other. A cleared pair isn't a miss.
- In each band, each puzzle is in exactly one bucket, once. Which one depends only on its picture and on how many puzzles there are (`Index.of`, `Index.load_band`, `Sorter.part`).
- A puzzle's picture is the same every time that it's used in a run (`Catalog.pictures`, `Catalog.paint`).
- Weeding either keeps or drops each puzzle. No two kept puzzles are identical, or a pair that was found and isn't cleared (`print_findings`).
- A puzzle is only dropped in favor of an earlier kept one, with which it meets the threshold. Of those that it was paired with and not cleared with, that's the most similar, or the earliest on a tie (`print_findings`).
- The puzzles chosen for saving are the kept ones, or all of them without `--weed`. Saving starts only once the output and the summary are written, and after a save that succeeds the run can't fail.
- With `--cleared`, the catalog is only saved if the system has just said that the `--save` path and the list aren't the same file.
- A row's cells are spelled so that they read back the same (`cells_read_back`).
- If writing the pairs or the summary fails, or saving reports a failure, the exit code is 1. If reading either input file reports a failure, it's 2, and no pair is printed (`run`, `load`, `main`).

**The proofs start once the files have been read, and stop at the choice of what to print and save.** Nor do they say that a generated picture or a choice of bucket is a good one. The claims use the code's own hash, bands, order of borrowing, and outlines of ovals and wedges.

The longer lemmas are in src/proofs/. A change to a scene has to be made in src/proofs/scenes.stet too.

## What's checked as it runs
If one of these fails, the run crashes before it prints anything.
- Indexing gave each puzzle exactly one slot, and lost no batch. The proofs above rely on this check.
- Each home that the sorter is given is one of its buckets.

Indexes and arithmetic that aren't proved safe are checked too. It isn't proved that a run never crashes.

## What's only tested
`stet test --thorough --scripts` runs the tests in src/, and then the scripts in test/, which try the built program at full size. The scripts time out without `--thorough`, as the build then isn't optimized.
- Near matches usually share a bucket, and a crowded bucket finds the ones that it should. The signatures and the search are compared with plain versions, and the million-puzzle run has to miss under 1% of its close planted copies.
- A generated catalog follows `--seed`, `--copies` and `--edits`, its scenes look as they should, and its copies are planted rightly.
- A catalog or a list of cleared pairs is read rightly, and a bad one is reported with its first fault.
- A repeated `--from`, `--cleared` or `--save` is a bad option, and so is saving to the `--cleared` file, by any spelling or link.
- The order of the list's lines, and of the names in a line, doesn't change the output.
- All that's chosen is printed or saved under the right names, and the pairs and the summary are rightly turned into text.
- A whole saved puzzle reads back with the same name, size and cells.
- A save that fails is reported and leaves the old file, and a kill or a power cut leaves the old one or the new one. These are tried on a simulated disk.
- `--seed` and `--sample` don't change a file's pairs, and one core gives the same output as several.
- A file of a million puzzles takes less memory than its size, even with identical puzzles or shared borders. A catalog whose index can't fit fails at once.
- The sample is a fair one. The miss rate and its interval follow from the sample's counts, and rounding never narrows the interval.
- The families are found, and at most 5 seeds in 100 give a false interval for the five catalogs in test/interval_with_any_family.sh.
- The summary's other figures are right, including the misses among planted copies and the size of the index.
- The answers stay the same for the seven runs in test/answers_stay_the_same.sh.
