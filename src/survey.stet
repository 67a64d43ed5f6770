// Indexes a catalog, searches it, and measures what the search missed.
import ./catalog { Catalog }
import ./index { Index }
import ./matches { are_close, has_all_twins }
import ./misses { Planted, Sample }
import ./pairing { Pairing }
import ./patches { Percent }
import ./sampler { Sampler }
import ./search { Effort }
import ./selection { Selection }
import ./twins { are_firsts }

// What the summary says of the search, whichever of its pairs are then cleared or weeded.
pub data Figures { index_bytes: Int, effort: Effort, sample: Sample, planted: Planted? }

// `order` is the order to index the puzzles in, and `chosen` is the sample.
pub fn survey(
  edit puzzles: Catalog,
  take order: List<u32>,
  chosen: Selection,
  threshold: Percent,
) -> (Pairing, Figures) {
  spec pictures = (old puzzles).gallery()
  proved require chosen.ids.size <= puzzles.count, chosen.is_among(puzzles.count)
  claim puzzles.count == old puzzles.count and puzzles.gallery() == pictures
  claim are_close(result.0.matches(), pictures, threshold)
  claim has_all_twins(result.0.matches(), pictures) and are_firsts(result.0.firsts, pictures)
  claim result.1.sample.is_exhaustive(pictures, chosen, threshold, result.0.matches())

  sampler = Sampler.of(chosen, puzzles.pictures(chosen.ids), threshold)
  (index, close_counts) = Index.of(puzzles, take order, sampler)
  index_bytes = index.size_in_bytes()

  found = search.find(edit puzzles, take index, threshold, search.default_reach)

  sample = misses.in_sample(chosen, close_counts, found.pairs)
  proof misses.misses_are_the_rest(
    sample,
    close_counts,
    pictures,
    chosen,
    threshold,
    found.pairs.matches(),
  )
  planted = misses.among_plants(puzzles, threshold, found.pairs)
  (take found.pairs, Figures { index_bytes, effort: found.effort, sample, planted })
}
