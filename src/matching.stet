// Decides whether shards match a pattern that may not be their own.
import ./band { checks_left, is_band_for, is_solvable }
import ./inscription { Inscription }
import ./layout { Layout, Pattern }
import ./markers { Grid }
import ./marks { Mark, Shard }
import ./placing { all_broke_from, is_end_of, is_true_to, marks_shown, settles_to }
import ./recovery
import ./turns { all_were_read_from }

pub data Match { pattern: Pattern, checks: Int, words: Inscription }

pub spec fn is_match(layout: Layout, shards: [Shard], found: Match) -> Bool {
  found.pattern == layout.pattern and any placed: List<Mark?> {
    any completed: List<Mark> {
      shows_half(layout.grid, shards, placed)
        and confirms(layout, placed, completed, found)
        and all_broke_from(shards, completed)
    }
  }
}

// `placed` has just what placing the shards adds to the markers, and they show at least half of it.
pub spec fn shows_half(grid: Grid, shards: [Shard], placed: [Mark?]) -> Bool {
  settles_to(grid.markers(), shards, placed) and 2 * marks_shown(placed, shards) >= grid.size()
}

// The parity completes the placed marks, and so gives words that count as confirmed.
pub spec fn confirms(layout: Layout, placed: [Mark?], completed: [Mark], found: Match) -> Bool {
  is_solvable(layout, placed)
    and is_true_to(placed, completed)
    and is_band_for(layout, found.words, completed)
    and found.checks == checks_left(layout, placed)
    and found.checks >= 8
    and layout.pattern.loss > 1
}

// The shards have already been folded to the band's length.
pub fn judge(layout: Layout, shards: [Shard]) -> Match? {
  claim if result is some(found) { is_match(layout, shards, found) }
  claim every found: Match {
    if is_match(layout, shards, found) { result == found }
  }

  placed = try place_half(layout.grid, shards)
  restored = band.restore(layout, placed) catch _ { return none }
  if not layout.is_confirmed(restored.spare_checks) { return none }

  completed = restored.marks.map(mark => some(mark))
  if not placing.all_fit(completed, shards) { return none }
  prove all_broke_from(shards, restored.marks)
  Match { pattern: layout.pattern, checks: restored.spare_checks, words: restored.words }
}

// Returns the marks that are known once the shards are placed, or none if they clash or show less
// than half of the band.
pub fn place_half(grid: Grid, shards: [Shard]) -> List<Mark?>? {
  claim if result is some(placed) { placing.forgets_nothing(grid.markers(), placed) }
  claim every stamped: List<Mark> {
    if is_true_to(grid.markers(), stamped) and all_broke_from(shards, stamped) {
      if result is some(placed) {
        shows_half(grid, shards, placed) and is_true_to(placed, stamped)
      }
    }
  }

  claim every stamped: List<Mark> {
    every placed: List<Mark?> {
      if is_true_to(grid.markers(), stamped)
          and all_broke_from(shards, stamped)
          and shows_half(grid, shards, placed) {
        result == placed
      }
    }
  }

  placed = placing.settle(grid.markers(), shards) catch _ { return none }
  prove every other: List<Mark?> {
    if shows_half(grid, shards, other) and is_end_of(placed, grid.markers(), shards) {
      other == placed
    }
  }

  if 2 * placing.count_shown(placed, shards) >= placed.size { placed } else { none }
}

// Decoding the same lines with a pattern that matches gives the match's words, and confirms them.
pub proof fn decode_agrees(layout: Layout, lines: [Shard], found: Match) {
  spec size = layout.pattern.marks
  spec shards = lines.map(line => turns.fold(line, size))

  require is_match(layout, shards, found)

  claim if recovery.recover_unlabelled(layout, lines) returns reading {
    reading.verdict is :recovered(words, checks)
      and words == found.words
      and layout.is_confirmed(checks)
  }

  prove every completed: List<Mark> {
    if completed.size == size and all_broke_from(shards, completed) {
      all_were_read_from(lines, completed)
    }
  } by {
    prove every line in lines {
      every place in 0..size {
        if placing.broke_from(turns.fold(line, size), completed, place) {
          turns.was_read_from(line, completed, place)
        }
      }
    } by {
      // A folded line keeps every mark of every turn.
      turns.true_shard_unfolds(line, completed, size, place)
    }
  }

  if recovery.recover_unlabelled(layout, lines) returns reading
      and reading.verdict is :too_much_lost {
    // The first two steps save the prover a long search.
    prove every completed: List<Mark> {
      if is_true_to(reading.known, completed) and all_broke_from(shards, completed) {
        every shard in shards {
          any place in 0..size { placing.fits(reading.known, shard, place) }
        }
      }
    }

    prove any completed: List<Mark> {
      is_true_to(reading.known, completed) and all_broke_from(shards, completed)
    }

    prove is_end_of(reading.known, layout.grid.markers(), shards)
    prove every placed: List<Mark?> {
      if shows_half(layout.grid, shards, placed) and is_solvable(layout, placed) {
        is_solvable(layout, reading.known)
      }
    } by {
      band.more_marks_stay_solvable(layout, placed, reading.known)
    }
  }
}

// If correctly read lines match their pot's own pattern, it's with the words that were stamped.
// The claim's condition only supposes that memory doesn't run out.
pub proof fn own_pattern_gives_own_words(
  layout: Layout,
  words: Inscription,
  stamped: [Mark],
  lines: [Shard],
  found: Match,
) {
  spec shards = lines.map(line => turns.fold(line, layout.pattern.marks))

  require is_band_for(layout, words, stamped), all_were_read_from(lines, stamped)
  require is_match(layout, shards, found)

  claim if recovery.recover_unlabelled(layout, lines) returns _ { found.words == words }

  decode_agrees(layout, lines, found)
}

pub proof fn order_is_ignored(layout: Layout, entered: [Shard], reordered: [Shard], found: Match) {
  require is_permutation(entered, reordered)

  claim is_match(layout, entered, found) == is_match(layout, reordered, found)

  prove every shard in entered { reordered.has(shard) }
  prove every shard in reordered { entered.has(shard) }
  prove every placed: List<Mark?> {
    marks_shown(placed, entered) == marks_shown(placed, reordered)
  }

  prove every placed: List<Mark?> {
    is_end_of(placed, layout.grid.markers(), entered)
      == is_end_of(placed, layout.grid.markers(), reordered)
  }

  prove every completed: List<Mark> {
    all_broke_from(entered, completed) == all_broke_from(reordered, completed)
  }
}
