// Recovers an inscription from shards.
import ./band { Restored, checks_left, is_band_for, is_solvable }
import ./inscription { Inscription }
import ./labels { Label }
import ./layout { Layout, Pattern, is_whole, reassuring_checks }
import ./markers { is_in_run }
import ./marks { Mark, Shard }
import ./ordering
import ./placing {
  Fit, all_broke_from, broke_from, forgets_nothing, has_one_place, is_end_of, is_laid, is_shown,
  is_true_to, settles_to,
}
import ./turns { all_were_read_from, was_read_from }

part proofs/recovery

pub type Verdict =
  | recovered(words: Inscription, spare_checks: Int)
  | too_much_lost
  | disagreement  // No band of this pattern has all the shards that were placed.

pub data Piece { shard: Shard, fit: Fit, label: Label? = none }

// `known` is the band as far as it was worked out, and each piece's fit is judged by it.
pub data Reading { verdict: Verdict, known: List<Mark?>, pieces: List<Piece> }

// `placed` has the markers and what the shards show. `known` also has what the parity gave.
data Attempt { verdict: Verdict, placed: List<Mark?>, known: List<Mark?> }

// The verdict has the true words, or else says that too much is lost.
pub spec fn is_honest(verdict: Verdict, words: Inscription) -> Bool {
  verdict is :too_much_lost or (verdict is :recovered(found, _) and found == words)
}

// The lines of at least the minimum length were read correctly, and their runs of that length with
// no dot cover all of the band but the loss allowance. They may overlap or go round more than once,
// and the shorter lines may be anything at all.
pub spec fn is_within_promise(pattern: Pattern, stamped: [Mark], lines: [Shard]) -> Bool {
  all_were_read_from(lines.filter(line => line.size >= pattern.min_shard), stamped)
    and range_list(0, stamped.size).count(at => not is_covered(pattern, stamped, lines, at))
      <= pattern.loss
}

// A longer run counts too, since each of its marks is in a run of just the minimum length.
spec fn is_covered(pattern: Pattern, stamped: [Mark], lines: [Shard], at: Int) -> Bool {
  any line in lines {
    any place in 0..stamped.size {
      was_read_from(line, stamped, place) and any first in 0..line.size {
        has_legible_run(line, first, pattern.min_shard)
          and is_in_run(at, (place + first) % stamped.size, pattern.min_shard, stamped.size)
      }
    }
  }
}

spec fn has_legible_run(line: [Mark?], first: Int, size: Int) -> Bool {
  0 <= first
    and first + size <= line.size
    and every step in first..first + size { line[step] is not none }
}

// Works out a reading from marks alone. `labelling.recover_labelled` also fills in `Piece.label`.
pub fn recover_unlabelled(layout: Layout, lines: [Shard]) -> Reading {
  // The words come back from every break within the promise, and so does the whole band.
  claim every words: Inscription {
    every stamped: List<Mark> {
      if is_band_for(layout, words, stamped) and is_within_promise(layout.pattern, stamped, lines) {
        result.verdict is :recovered(found, _)
          and found == words
          and result.known == stamped.map(mark => some(mark))
      }
    }
  }

  // Shards that were read correctly never give the wrong words, or a wrong mark or place.
  claim every words: Inscription {
    every stamped: List<Mark> {
      if is_band_for(layout, words, stamped) and all_were_read_from(lines, stamped) {
        is_honest(result.verdict, words)
          and is_true_to(result.known, stamped)
          and every piece in result.pieces {
            every place in 0..stamped.size {
              if broke_from(piece.shard, stamped, place) {
                piece.fit == :only(place) or piece.fit == :several
              }
            }
          }
      }
    }
  }

  // Any shards at all get a verdict.
  claim never panics
  claim terminates

  // Every line is reported, and is given a place just when it fits there and nowhere else.
  spec folded = lines.map(line => turns.fold(line, layout.pattern.marks))
  claim is_permutation(result.pieces.map(piece => piece.shard), folded)
  claim every piece in result.pieces {
    if piece.fit is :only(place) { has_one_place(result.known, piece.shard, place) }
  }

  claim every piece in result.pieces {
    every place in 0..result.known.size {
      if has_one_place(result.known, piece.shard, place) { piece.fit == :only(place) }
    }
  }

  // The pieces are in order of their marks, and have no labels yet.
  claim result.pieces.map(piece => piece.shard) == ordering.sorted(folded)
  claim every piece in result.pieces { piece.label is none }

  // It gives up only when nothing more can be placed, and gets words only from what placing gives.
  claim if result.verdict is :too_much_lost {
    is_stuck(layout, layout.grid.markers(), folded, result.known)
  }

  claim every placed: List<Mark?> {
    if result.verdict is :recovered(_, _) and is_end_of(placed, layout.grid.markers(), folded) {
      is_solvable(layout, placed)
    }
  }

  // With shards that were read correctly, it never counts a check that they don't give, and counts
  // all of them unless it has 8.
  claim every words: Inscription {
    every stamped: List<Mark> {
      every placed: List<Mark?> {
        if is_band_for(layout, words, stamped)
            and all_were_read_from(lines, stamped)
            and settles_to(layout.grid.markers(), folded, placed)
            and result.verdict is :recovered(_, checks) {
          min(checks_left(layout, placed), 8) <= checks <= checks_left(layout, placed)
        }
      }
    }
  }

  shards = ordering.sorted(lines.map(line => turns.fold(line, layout.pattern.marks)))
  prove is_permutation(shards, folded)
  spec long = shards.filter(shard => shard.size >= layout.pattern.min_shard)
  prove every stamped: List<Mark> {
    if is_true_to(layout.grid.markers(), stamped)
        and is_within_promise(layout.pattern, stamped, lines) {
      all_broke_from(long, stamped)
        and is_enough(layout, long, covered(layout.pattern, stamped, lines))
    }
  } by {
    long_shards_are_enough(layout, stamped, lines, shards)
  }

  prove every stamped: List<Mark> {
    if stamped.size == layout.pattern.marks and all_were_read_from(lines, stamped) {
      all_broke_from(shards, stamped)
    }
  } by {
    true_lines_give_true_shards(layout.pattern, stamped, lines, shards)
  }

  // This step saves the prover a long search.
  prove every placed: List<Mark?> {
    if is_end_of(placed, layout.grid.markers(), folded) {
      is_end_of(placed, layout.grid.markers(), shards)
        and is_end_of(placed, layout.grid.markers(), long)
    }
  }

  prove every placed: List<Mark?> {
    if settles_to(layout.grid.markers(), folded, placed) {
      settles_to(layout.grid.markers(), shards, placed)
    }
  }

  recover_long_shards_first(layout, shards)
}

// Short shards only count when the long ones need them, so that a stray chip can't spoil the words.
// - If the long shards are too few, the short ones go toward the words.
// - If they give the words with fewer than `reassuring_checks`, the short ones can only add checks.
// - Otherwise the short ones count for nothing, though each still gets its fit.
fn recover_long_shards_first(layout: Layout, shards: [Shard]) -> Reading {
  claim result.pieces.map(piece => piece.shard) == shards
  claim every words: Inscription {
    every stamped: List<Mark> {
      every placed: List<Mark?> {
        if is_band_for(layout, words, stamped)
            and all_broke_from(shards, stamped)
            and settles_to(layout.grid.markers(), shards, placed)
            and result.verdict is :recovered(_, checks) {
          min(checks_left(layout, placed), 8) <= checks <= checks_left(layout, placed)
        }
      }
    }
  }

  long = shards.filter(shard => shard.size >= layout.pattern.min_shard)
  var found = attempt(layout, long, layout.grid.markers())
  prove every placed: List<Mark?> {
    if settles_to(layout.grid.markers(), shards, placed) {
      settles_to(found.placed, shards, placed)
        and checks_left(layout, found.placed) <= checks_left(layout, placed)
    }
  } by {
    prove is_end_of(placed, layout.grid.markers(), long)
    placing.more_marks_leave_fewer_gaps(found.placed, placed)
  }

  prove every stamped: List<Mark> {
    if all_broke_from(shards, stamped) { all_broke_from(long, stamped) }
  }

  match found.verdict {
    :too_much_lost => found = attempt(layout, shards, found.placed)
    :recovered(words, checks) => if checks < reassuring_checks {
      found.verdict = :recovered(words, checks + further_checks(found.placed, shards, found.known))
    }
    :disagreement => {}
  }

  pieces = shards.map(shard => Piece { shard, fit: placing.fit(found.known, shard) })
  Reading { verdict: found.verdict, known: found.known, pieces }
}

// Adds to `before` what the shards show, and then the rest of the band if the parity gives it.
fn attempt(layout: Layout, shards: [Shard], before: [Mark?]) -> Attempt {
  proved require before.size == layout.pattern.marks
  claim result.placed.size == layout.pattern.marks and result.known.size == layout.pattern.marks
  claim every words: Inscription {
    every stamped: List<Mark> {
      if is_band_for(layout, words, stamped)
          and all_broke_from(shards, stamped)
          and is_true_to(before, stamped) {
        is_honest(result.verdict, words)
          and is_true_to(result.placed, stamped)
          and is_true_to(result.known, stamped)
          and (result.verdict is :too_much_lost or result.known == stamped.map(mark => some(mark)))
      }
    }
  }

  claim every words: Inscription {
    every stamped: List<Mark> {
      if is_band_for(layout, words, stamped)
          and all_broke_from(shards, stamped)
          and (any is_kept: List<Bool> { is_enough(layout, shards, is_kept) })
          and before == layout.grid.markers() {
        result.verdict is :recovered(found, _)
          and found == words
          and result.known == stamped.map(mark => some(mark))
      }
    }
  }

  claim if result.verdict is :too_much_lost {
    result.known == result.placed and is_stuck(layout, before, shards, result.known)
  }

  claim every placed: List<Mark?> {
    if is_end_of(placed, before, shards) {
      forgets_nothing(result.placed, placed)
        and (result.verdict is not :recovered(_, _) or is_solvable(layout, placed))
    }
  }

  claim every stamped: List<Mark> {
    every placed: List<Mark?> {
      if is_true_to(before, stamped)
          and all_broke_from(shards, stamped)
          and settles_to(before, shards, placed) {
        result.placed == placed
      }
    }
  }

  claim if is_stuck(layout, before, shards, before) { result.verdict is not :recovered(_, _) }
  claim forgets_nothing(before, result.placed)
  claim if result.verdict is :recovered(_, checks) {
    placing.is_settled(result.placed, shards)
      and (not forgets_nothing(layout.grid.markers(), before)
        or checks == checks_left(layout, result.placed))
  }

  placed = placing.settle(copy before, shards) catch _ {
    return Attempt { verdict: :disagreement, placed: before, known: before }
  }

  prove every other: List<Mark?> {
    if settles_to(before, shards, other) and is_end_of(placed, before, shards) { other == placed }
  }

  Restored { words, marks, spare_checks } = band.restore(layout, placed) catch e {
    verdict: Verdict = match e {
      :too_few_bits => :too_much_lost
      :contradiction => :disagreement
    }

    return Attempt { verdict, placed, known: placed }
  }

  prove every other: List<Mark?> {
    if is_end_of(other, before, shards) { is_solvable(layout, other) }
  } by {
    band.more_marks_stay_solvable(layout, placed, other)
  }

  Attempt { verdict: :recovered(words, spare_checks), placed, known: marks.map(mark => some(mark)) }
}

// Each mark that the shards add to `before` is one more check of the band that the parity
// completed. None of them counts if the shards clash, or if any differs from that band.
fn further_checks(before: [Mark?], shards: [Shard], completed: [Mark?]) -> Size {
  proved require completed.size == before.size
  claim if placing.is_settled(before, shards) { result == 0 }
  claim every stamped: List<Mark> {
    every placed: List<Mark?> {
      if is_true_to(before, stamped)
          and all_broke_from(shards, stamped)
          and completed == stamped.map(mark => some(mark))
          and settles_to(before, shards, placed) {
        result == before.count(mark => mark is none) - placed.count(mark => mark is none)
      }
    }
  }

  // They aren't placed by the completed band, where a shard that differs would just be left out.
  placed = placing.settle(copy before, shards) catch _ { return 0 }
  prove every other: List<Mark?> {
    if settles_to(before, shards, other) and is_end_of(placed, before, shards) { other == placed }
  }

  var checks = 0
  for at, mark in placed {
    invariant checks
      == before[..at].count(each => each is none) - placed[..at].count(each => each is none)

    if mark == before[at] { continue }
    if mark != completed[at] { return 0 }
    checks += 1
  }

  checks
}

// The promise isn't empty: a band that has lost its whole allowance is still within it.
pub proof fn allowance_can_be_lost(pattern: Pattern, stamped: [Mark]) {
  require stamped.size == pattern.marks, pattern.min_shard + pattern.loss <= pattern.marks

  claim is_within_promise(pattern, stamped, [stamped[pattern.loss..].map(mark => some(mark))])

  shard = stamped[pattern.loss..].map(mark => some(mark))
  prove was_read_from(shard, stamped, pattern.loss)
  prove every at in pattern.loss..stamped.size { is_covered(pattern, stamped, [shard], at) } by {
    first = min(at - pattern.loss, shard.size - pattern.min_shard)
    prove has_legible_run(shard, first, pattern.min_shard)
  }

  prove range_list(pattern.loss, stamped.size)
      .count(at => not is_covered(pattern, stamped, [shard], at))
    == 0
}

// The order in which shards are entered never changes the result.
pub proof fn order_is_ignored(layout: Layout, entered: [Shard], reordered: [Shard]) {
  require is_permutation(entered, reordered)

  claim if recover_unlabelled(layout, entered) returns first
      and recover_unlabelled(layout, reordered) returns second {
    first == second
  }

  size = layout.pattern.marks
  ordering.one_sorted_order(
    entered.map(line => turns.fold(line, size)),
    reordered.map(line => turns.fold(line, size)),
  )
}

// If the long lines give the words, no short one changes them, takes them away or lowers their
// count of checks, whether or not any line was read correctly. A count of 8 or more stays as it is.
pub proof fn short_shards_do_no_harm(layout: Layout, lines: [Shard]) {
  spec long = lines.filter(line => line.size >= layout.pattern.min_shard)
  claim if recover_unlabelled(layout, long) returns alone
      and recover_unlabelled(layout, lines) returns together
      and alone.verdict is :recovered(words, checks) {
    together.verdict is :recovered(found, more)
      and found == words
      and together.known == alone.known
      and (more == checks or (checks < 8 and more > checks))
  }

  long_lines_give_long_shards(layout.pattern, lines)
}

// Reading correctly past the start of a whole rim, with no dots, gives the same result as stopping
// after one turn, whatever else is entered.
pub proof fn overlap_is_ignored(
  layout: Layout,
  stamped: [Mark],
  place: Int,
  lines: [Shard],
  index: Int,
) {
  require 0 <= index < lines.size, stamped.size == layout.pattern.marks

  spec rim = lines[index]

  require was_read_from(rim, stamped, place), rim.size >= stamped.size, not rim.has(none)

  spec stopped = lines.with_item_at(index, rim[..stamped.size])
  claim if recover_unlabelled(layout, lines) returns first
      and recover_unlabelled(layout, stopped) returns second {
    first == second
  }

  size = layout.pattern.marks
  prove turns.fold(rim, size) == turns.fold(rim[..size], size)
}

// If correctly read lines give the words when they're split, at their dots or anywhere else, then
// they give the words when they're typed whole.
pub proof fn dots_do_as_well_as_splitting(
  layout: Layout,
  words: Inscription,
  stamped: [Mark],
  lines: [Shard],
  runs: [Shard],
) {
  require is_band_for(layout, words, stamped),
    all_were_read_from(lines, stamped),
    are_cut_from(runs, lines)

  claim if recover_unlabelled(layout, runs) returns split and split.verdict is :recovered(_, _) {
    recover_unlabelled(layout, lines).verdict is :recovered(found, _) and found == words
  }

  if recover_unlabelled(layout, lines) returns whole and whole.verdict is :too_much_lost {
    runs_get_no_further(layout, stamped, lines, runs, whole.known)
  }
}

spec fn are_cut_from(runs: [Shard], lines: [Shard]) -> Bool {
  every run in runs {
    any line in lines {
      any first in 0..line.size + 1 { turns.is_cut_from(run, line, first) }
    }
  }
}

// The markers alone place every line that has a run of the stated minimum length with no dot,
// wherever it broke from.
pub proof fn long_shards_are_placed(
  layout: Layout,
  stamped: [Mark],
  line: [Mark?],
  place: Int,
  first: Int,
) {
  require layout.grid.markers() returns _, is_true_to(layout.grid.markers(), stamped)
  require has_legible_run(line, first, layout.pattern.min_shard),
    was_read_from(line, stamped, place)

  spec size = layout.pattern.marks
  spec shard = turns.fold(line, size)
  claim has_one_place(layout.grid.markers(), shard, place)
  claim if placing.fit(layout.grid.markers(), shard) returns found { found == :only(place) }

  prove every step in 0..layout.grid.period {
    shard.get(placing.round(first % size + step, size)) is some(some(_))
  } by {
    prove line[first + step] is not none
  }

  placing.long_shard_is_placed(
    layout.grid.markers(),
    stamped,
    shard,
    place,
    first % size,
    layout.grid.period,
  )
}
