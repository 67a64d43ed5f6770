# Nonogram Lookalike Finder

Generates a million 30 by 30 nonograms, plants lightly altered copies among them, and prints the pairs that look alike. That takes about 2.5 seconds on four cores with AVX-512, or 5.5 without it. Most of the time goes on measuring the miss rate.

    stet build -o tmp/lookalikes
    tmp/lookalikes > tmp/pairs.txt
    tmp/lookalikes --puzzles 1000 --draw | head -31    # a pair, side by side
    tmp/lookalikes --help

Each line of output is a pair: the two puzzles' numbers, their similarity, and the patches that they share out of all that they have, as in `8 732 96.2% 380/395`. A summary goes to standard error:

    puzzles:     1,000,000, including 50,000 planted copies
    index:       288 bytes a puzzle, with 149 crowded buckets
    comparisons: 16,541,877
    pairs:       24,726 at 75% similarity or more
    planted:     missed 129 of 24,848 close pairs
    sample:      missed 3 of 88 close pairs, comparing 2,000 puzzles with all others
    miss rate:   about 3.4% (1.2% to 9.5%, with 95% confidence)

The miss rate comes from the sample alone, and a larger `--sample` sharpens it. This one was unlucky: seeds 2 to 21 average 0.5%, as the planted copies do. The bands suit a `--threshold` of 75 or more, and at 50 they miss about two thirds of the pairs.

## How it works
| Step | What was chosen | In src/ |
|-|-|-|
| Pictures | Random scenes. A copy has up to 16 cells flipped along its outlines | scenes, catalog |
| Patches | Each 3 by 3 window that has both ink and paper, with its position. Similarity is shared patches over all patches | patches, similarity |
| Signatures | One hash for each patch, the least in each of 192 bins, and 4 bits kept of each. An empty bin borrows from others, in a fixed random order | signature |
| Buckets | 24 bands of 8 bins. Each band has as many buckets as puzzles, counted and then packed end to end | index, buckets |
| Search | Every pair in a bucket is compared exactly. A bucket of more than 65 is crowded: it's sorted by picture, and each puzzle is compared with the next 64 and with all that are identical to it | search |
| Miss rate | The first 2,000 puzzles are compared with all others, without the index | misses |

For each puzzle, the index has 96 bytes of signature, 96 of bucket members and 96 of bucket offsets. The picture takes 120 more, and the whole run peaks at about 420 MB.

## What's proved
These hold for any pictures, in any run that doesn't crash or run out of memory.
- Every reported pair meets the threshold, by a definition of similarity that goes a cell at a time.
- Any two identical puzzles are reported as a pair, even from a crowded bucket.
- In each band, each puzzle is in exactly one bucket, once.
- The pairs are in ascending order, none is reported twice, and no puzzle is paired with itself.

The proofs reach as far as the list of pairs that's handed over to be printed. Turning that into text is only tested.

## What's only tested
- That near matches are found. Signatures and the search are compared with plain versions, and the million-puzzle run has to miss under 1% of its close planted copies.
- The miss rate's counts and its confidence interval.
- The generator, the summary, the size of the index, and getting the same output on one core as on several.

Indexes and arithmetic that aren't proved safe are checked as the program runs.
