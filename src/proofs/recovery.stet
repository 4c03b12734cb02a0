// Why a break within the promise leaves the marks that the parity needs.
part of recovery

spec fn covered(pattern: Pattern, stamped: [Mark], lines: [Shard]) -> [Bool] {
  opaque

  claim result.size == stamped.size
  claim every at in 0..stamped.size { result[at] == is_covered(pattern, stamped, lines, at) }

  range_list(0, stamped.size).map(at => is_covered(pattern, stamped, lines, at))
}

// The shards show all that's left after a break that the pattern allows.
spec fn is_enough(layout: Layout, shards: [Shard], is_kept: [Bool]) -> Bool {
  layout.pattern.allows(is_kept) and every at in 0..is_kept.size {
    if is_kept[at] { is_shown(layout.grid.markers(), shards, at) }
  }
}

proof fn true_lines_give_true_shards(
  pattern: Pattern,
  stamped: [Mark],
  lines: [Shard],
  shards: [Shard],
) {
  require stamped.size == pattern.marks, all_were_read_from(lines, stamped)
  require is_permutation(shards, lines.map(line => turns.fold(line, pattern.marks)))

  claim all_broke_from(shards, stamped)

  prove every line in lines {
    every place in 0..stamped.size {
      if was_read_from(line, stamped, place) {
        broke_from(turns.fold(line, pattern.marks), stamped, place)
      }
    }
  }
}

proof fn long_shards_are_enough(layout: Layout, stamped: [Mark], lines: [Shard], shards: [Shard]) {
  spec pattern = layout.pattern

  require is_true_to(layout.grid.markers(), stamped), is_within_promise(pattern, stamped, lines)
  require is_permutation(shards, lines.map(line => turns.fold(line, pattern.marks)))

  spec long = shards.filter(shard => shard.size >= pattern.min_shard)
  claim all_broke_from(long, stamped)
  claim is_enough(layout, long, covered(pattern, stamped, lines))

  break_is_allowed(pattern, stamped, lines)
  prove every line in lines {
    every place in 0..stamped.size {
      if was_read_from(line, stamped, place) {
        broke_from(turns.fold(line, pattern.marks), stamped, place)
      }
    }
  }

  prove every line in lines {
    every place in 0..stamped.size {
      every first in 0..line.size {
        every at in 0..stamped.size {
          if was_read_from(line, stamped, place)
              and has_legible_run(line, first, pattern.min_shard)
              and is_in_run(at, (place + first) % stamped.size, pattern.min_shard, stamped.size) {
            is_shown(layout.grid.markers(), long, at)
          }
        }
      }
    }
  } by {
    step = first + steps_to(at, place + first, pattern.marks)
    prove line[step] is not none and (place + step) % stamped.size == at
    turns.true_line_folds(line, stamped, pattern.marks, place)
    long_shards_are_placed(layout, stamped, line, place, first)
    turns.whole_turns_cancel(place, step, pattern.marks)
  }
}

// How far it is round the circle from `start` to `at`.
spec fn steps_to(at: Int, start: Int, marks: Int) -> Int {
  require 0 <= at < marks, start >= 0
  claim (start + result) % marks == at

  if at >= start % marks { at - start % marks } else { at + marks - start % marks }
}

proof fn break_is_allowed(pattern: Pattern, stamped: [Mark], lines: [Shard]) {
  require stamped.size == pattern.marks, pattern.min_shard <= pattern.marks
  require is_within_promise(pattern, stamped, lines)

  claim pattern.allows(covered(pattern, stamped, lines))

  prove every line in lines {
    every place in 0..stamped.size {
      every first in 0..line.size {
        if was_read_from(line, stamped, place) and has_legible_run(line, first, pattern.min_shard) {
          is_whole(
            covered(pattern, stamped, lines),
            (place + first) % stamped.size,
            pattern.min_shard,
          )
        }
      }
    }
  }
}

// The shards can add nothing more to `placed`, and it isn't enough.
spec fn is_stuck(layout: Layout, before: [Mark?], shards: [Shard], placed: [Mark?]) -> Bool {
  forgets_nothing(before, placed)
    and placing.is_settled(placed, shards)
    and not is_solvable(layout, placed)
}

proof fn runs_get_no_further(
  layout: Layout,
  stamped: [Mark],
  lines: [Shard],
  runs: [Shard],
  placed: [Mark?],
) {
  spec size = layout.pattern.marks

  require all_were_read_from(lines, stamped), are_cut_from(runs, lines), is_true_to(placed, stamped)
  require is_stuck(layout, layout.grid.markers(), lines.map(line => turns.fold(line, size)), placed)

  claim is_end_of(placed, layout.grid.markers(), runs.map(run => turns.fold(run, size)))

  prove every line in lines {
    every place in 0..size {
      every run in runs {
        every first in 0..line.size + 1 {
          if was_read_from(line, stamped, place) and turns.is_cut_from(run, line, first) {
            is_laid(placed, turns.fold(run, size), placed)
              and any at in 0..size { placing.fits(placed, turns.fold(run, size), at) }
          }
        }
      }
    }
  } by {
    turns.run_folds_into_line(line, stamped, size, place, run, first)
    placing.part_is_laid(placed, turns.fold(line, size), place, turns.fold(run, size), first % size)
  }
}

proof fn long_lines_give_long_shards(pattern: Pattern, lines: [Shard]) {
  require pattern.min_shard <= pattern.marks

  spec shards = lines.map(line => turns.fold(line, pattern.marks))
  spec long = lines
    .filter(line => line.size >= pattern.min_shard)
    .map(line => turns.fold(line, pattern.marks))
  claim ordering.sorted(shards).filter(shard => shard.size >= pattern.min_shard)
    == ordering.sorted(long)
  claim ordering.sorted(long).filter(shard => shard.size >= pattern.min_shard)
    == ordering.sorted(long)

  prove shards.filter(shard => shard.size >= pattern.min_shard) == long
  ordering.long_shards_keep_order(shards, pattern.min_shard)
}
