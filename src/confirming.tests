import ./fixtures
import ./plain
import ./generator

test "the work in a crowded bucket is limited by the reach" {
  pictures = List.filled_by(100, cell => fixtures.flipped(fixtures.scene(1), [cell]))
  puzzles = fixtures.catalog_of(pictures)
  var leads = List<Pair>()
  comparisons = sift_crowd(puzzles, fixtures.index_of(pictures), puzzles.ids(), 75, 2, edit leads)
  expect comparisons == 99 + 98 and leads.size == comparisons
}

// Of the ten puzzles, just a planted copy and its original are close.
fn with_one_plant() -> (Catalog, Pair, List<Pair>) {
  (puzzles, _) =
    generator.generate(generator.Recipe { count: 10, copy_percent: 10, max_edits: 0, seed: 1 })
  [close] = plain.close_pairs(puzzles.all_pictures(), 75) else panic("one pair is close")
  (puzzles, close, plain.pairs_where(10, (_, _) => true).filter(pair => pair != close))
}

test "while pictures are painted, a lead that falls short is held, and then remembered" {
  var (puzzles, close, others) = with_one_plant()
  var confirmer = Confirmer.new(puzzles.count, 75)
  leads = [close, others[0]].list()
  expect confirmer.sift(puzzles, leads) == leads

  confirmer.confirm(edit puzzles, leads)
  expect not puzzles.has_stored_pictures()
  expect confirmer.sift(puzzles, leads).is_empty()
  expect confirmer.finish().map(found => found.pair) == [close]
}

test "a flood of leads has the pictures stored, and then just the close ones are remembered" {
  var (puzzles, close, others) = with_one_plant()
  var confirmer = Confirmer.new(puzzles.count, 75)
  confirmer.confirm(edit puzzles, others)
  expect puzzles.has_stored_pictures() and confirmer.settled.others(others) == others
  expect confirmer.sift(puzzles, others + [close]) == [close]

  confirmer.confirm(edit puzzles, [close])
  expect confirmer.sift(puzzles, [close]).is_empty()
}
