// Why each slot has its own puzzle's sketch and buckets.
part of index

// These are one batch's ids, sketches and homes.
spec fn is_indexed(puzzles: Catalog, ids: [u32], sketches: [Sketch], packed: [Words]) -> Bool {
  opaque

  width = homes.width_for(puzzles.count)
  ids.size <= batch_capacity
    and sketches.size == ids.size
    and packed.size == band_count * width
    and every member, id in ids {
      sketches[member].is_of(puzzles.picture(id)) and every band in 0..band_count {
        homes.home_in(
          packed[band * width..(band + 1) * width],
          member / lane_count,
          member % lane_count,
        ) == home_of(puzzles.picture(id), band, puzzles.count)
      }
    }
}

proof fn batch_is_indexed(
  puzzles: Catalog,
  members: Batch,
  keys: [Column],
  sketches: [Sketch],
  packed: [Words],
) {
  spec width = homes.width_for(puzzles.count)

  require members.is_from(puzzles), are_keys_of(keys, members)
  require sketches.size == members.size(),
    every member, sketch in sketches { sketch.is_of(members.picture(member)) }
  require packed.size == band_count * width
  require every band in 0..band_count {
    homes.are_packed(packed[band * width..(band + 1) * width], keys[band], u32(puzzles.count))
  }

  claim is_indexed(puzzles, members.members(), sketches, packed)
}

spec fn has_batch(
  puzzles: Catalog,
  ids: [u32],
  sketches: [Sketch],
  packed: [Words],
  number: Int,
) -> Bool {
  rows = band_count * homes.width_for(puzzles.count)
  (start, end) = (number * batch_capacity, min((number + 1) * batch_capacity, ids.size))
  start >= ids.size
    or (0 <= start
      and end <= sketches.size
      and 0 <= number * rows
      and (number + 1) * rows <= packed.size
      and is_indexed(
        puzzles,
        ids[start..end],
        sketches[start..end],
        packed[number * rows..(number + 1) * rows],
      ))
}

spec fn has_batches(
  puzzles: Catalog,
  ids: [u32],
  sketches: [Sketch],
  packed: [Words],
  count: Int,
) -> Bool {
  every number in 0..count { has_batch(puzzles, ids, sketches, packed, number) }
}

proof fn block_is_added(
  puzzles: Catalog,
  before: ([u32], [Sketch], [Words]),
  ids: [u32],
  sketches: [Sketch],
  packed: [Words],
  first: Size,
  batches: Size,
) {
  spec rows = band_count * homes.width_for(puzzles.count)
  spec (start, end) = (first * batch_capacity, min((first + batches) * batch_capacity, ids.size))
  spec (top, bottom) = (first * rows, min((first + batches) * rows, packed.size))

  require before.0.size == ids.size == sketches.size == before.1.size, before.2.size == packed.size
  require start <= end, top <= bottom
  require ids[..start] == before.0[..start],
    sketches[..start] == before.1[..start],
    packed[..top] == before.2[..top]
  require has_batches(puzzles, before.0, before.1, before.2, first)
  require has_batches(
    puzzles,
    ids[start..end],
    sketches[start..end],
    packed[top..bottom],
    (end - start).ceil_div(batch_capacity),
  )

  claim has_batches(puzzles, ids, sketches, packed, first + batches)

  prove every number in first..first + batches {
    has_batch(puzzles, ids, sketches, packed, number)
  } by {
    (own, low, high) =
      (number - first, number * batch_capacity, min((number + 1) * batch_capacity, ids.size))
    if low < ids.size {
      prove has_batch(puzzles, ids[start..end], sketches[start..end], packed[top..bottom], own)
    }
  }
}

proof fn batches_cover(
  puzzles: Catalog,
  ids: [u32],
  sketches: [Sketch],
  packed: [Words],
  count: Int,
) {
  require has_batches(puzzles, ids, sketches, packed, count),
    count * batch_capacity >= ids.size,
    sketches.size == ids.size

  spec width = homes.width_for(puzzles.count)
  claim every slot, id in ids {
    sketches[slot].is_of(puzzles.picture(id)) and every band in 0..band_count {
      home_at(packed, width, band, slot) == home_of(puzzles.picture(id), band, puzzles.count)
    }
  }

  prove every slot, id in ids {
    every band in 0..band_count {
      sketches[slot].is_of(puzzles.picture(id))
        and home_at(packed, width, band, slot) == home_of(puzzles.picture(id), band, puzzles.count)
    }
  } by {
    (number, member, rows) = (slot / batch_capacity, slot % batch_capacity, band_count * width)
    (start, end) = (number * batch_capacity, min((number + 1) * batch_capacity, ids.size))
    prove has_batch(puzzles, ids, sketches, packed, number)
    own = packed[number * rows..(number + 1) * rows]
    unfold is_indexed(puzzles, ids[start..end], sketches[start..end], own)
  }
}

pub proof fn ids_are_all(ids: [u32]) {
  require has_each_id_once(ids)
  claim is_permutation(ids.map(id => Int(id)), range_list(0, ids.size))

  pigeonhole_in_range(ids, id => Int(id), 0, ids.size)
  (ours, all) = (ids.map(id => Int(id)), range_list(0, ids.size))
  prove every id in ours + all { ours.count_of(id) == all.count_of(id) } by { prove all[id] == id }
}

spec fn has_compared(counts: CloseCounts, sample: Sampler, puzzles: Catalog, ids: [u32]) -> Bool {
  every place: u32 {
    count_for(counts, place) == sample.close_among(puzzles, ids, place)
  }
}

proof fn one_more_is_compared(
  sample: Sampler,
  puzzles: Catalog,
  members: Batch,
  earlier: [u32],
  ids: [u32],
  before: CloseCounts,
  after: CloseCounts,
) {
  require members.is_from(puzzles)
  require every place: u32 {
    count_for(after, place) == count_for(before, place) + sample.close_in(members, place)
  }

  require ids == earlier + members.members(), has_compared(before, sample, puzzles, earlier)
  claim has_compared(after, sample, puzzles, ids)

  comparisons_add_up(sample, puzzles, ids, earlier.size)
  prove every place: u32 {
    count_for(after, place) == sample.close_among(puzzles, ids, place)
  } by {
    batch_is_compared(sample, puzzles, members, place)
  }
}

proof fn block_is_compared(
  sample: Sampler,
  puzzles: Catalog,
  before: [u32],
  ids: [u32],
  start: Size,
  end: Size,
  earlier: [CloseCounts],
  all: [CloseCounts],
) {
  require start <= end <= ids.size, before.size == ids.size, ids[..start] == before[..start]
  require all.size == earlier.size + 1, identical(all[..earlier.size], earlier)
  require every place: u32 {
    total_for(earlier, place) == sample.close_among(puzzles, before[..start], place)
  }

  require has_compared(all[earlier.size], sample, puzzles, ids[start..end])
  claim every place: u32 {
    total_for(all, place) == sample.close_among(puzzles, ids[..end], place)
  }

  comparisons_add_up(sample, puzzles, ids[..end], start)
}

proof fn all_are_compared(sample: Sampler, puzzles: Catalog, ids: [u32]) {
  require has_each_id_once(ids), ids.size == puzzles.count
  claim every place in 0..min(sample.size, puzzles.count) {
    sample.close_among(puzzles, ids, u32(place)) == close_after(
      puzzles.gallery(),
      sample.chosen,
      place,
      sample.pictures[place],
      sample.threshold,
    )
  }

  ids_are_all(ids)
  prove every place in 0..min(sample.size, puzzles.count) {
    sample.close_among(puzzles, ids, u32(place)) == close_after(
      puzzles.gallery(),
      sample.chosen,
      place,
      sample.pictures[place],
      sample.threshold,
    )
  } by {
    prove sample.close_among(puzzles, ids, u32(place)) == ids
      .map(other => Int(other))
      .count(
        other => sample.chosen.place(other) > place
          and looks_alike(sample.pictures[place], puzzles.gallery()[other], sample.threshold)
      )
  }
}
