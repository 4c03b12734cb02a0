// Why a break within the promise leaves the marks that the parity needs.
part of recovery

spec fn covered(pattern: Pattern, stamped: [Mark], shards: [Shard]) -> [Bool] {
  opaque

  claim result.size == stamped.size
  claim every at in 0..stamped.size { result[at] == is_covered(pattern, stamped, shards, at) }

  range_list(0, stamped.size).map(at => is_covered(pattern, stamped, shards, at))
}

// All of these shards were read correctly, and the long ones keep the promise.
spec fn is_enough(pattern: Pattern, stamped: [Mark], shards: [Shard]) -> Bool {
  all_broke_from(shards, stamped)
    and covered(pattern, stamped, shards).count(kept => not kept) <= pattern.loss
}

proof fn long_shards_are_enough(
  pattern: Pattern,
  stamped: [Mark],
  shards: [Shard],
  reordered: [Shard],
) {
  require is_within_promise(pattern, stamped, shards), is_permutation(shards, reordered)

  spec long = reordered.filter(shard => shard.size >= pattern.min_shard)
  claim is_enough(pattern, stamped, long)

  prove every at in 0..stamped.size {
    is_covered(pattern, stamped, long, at) == is_covered(pattern, stamped, shards, at)
  }
}

proof fn break_is_allowed(pattern: Pattern, stamped: [Mark], shards: [Shard]) {
  require stamped.size == pattern.marks, is_enough(pattern, stamped, shards)

  claim pattern.allows(covered(pattern, stamped, shards))

  prove every shard in shards {
    every place in 0..stamped.size {
      if shard.size >= pattern.min_shard and broke_from(shard, stamped, place) {
        is_whole(covered(pattern, stamped, shards), place, shard.size)
      }
    }
  }
}

proof fn covered_marks_are_known(layout: Layout, stamped: [Mark], shards: [Shard], known: [Mark?]) {
  spec markers = layout.grid.markers()

  require is_true_to(markers, stamped), known.size == stamped.size
  require every shard in shards { is_laid(markers, shard, known) }

  claim has_kept_marks(known, covered(layout.pattern, stamped, shards))

  prove every shard in shards {
    every place in 0..stamped.size {
      if shard.size >= layout.pattern.min_shard and broke_from(shard, stamped, place) {
        has_one_place(markers, shard, place)
      }
    }
  } by {
    placing.long_shard_is_placed(markers, stamped, shard, place, layout.grid.period)
  }
}
