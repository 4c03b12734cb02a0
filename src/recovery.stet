// Recovers an inscription from shards.
import ./band { Restored, has_kept_marks, is_band_for }
import ./inscription { Inscription }
import ./layout { Layout, Pattern, is_whole }
import ./markers { is_in_run }
import ./marks { Mark, Shard }
import ./placing { Fit, all_broke_from, broke_from, has_one_place, is_laid, is_true_to }
import ./turns

part proofs/recovery

pub type Verdict =
  | recovered(words: Inscription, spare_checks: Int)
  | too_much_lost
  | disagreement  // No band of this pattern has all the shards that were placed.

pub data Piece { shard: Shard, fit: Fit }

// `known` is the band as far as it was worked out, and each piece's fit is judged by it.
pub data Reading { verdict: Verdict, known: List<Mark?>, pieces: List<Piece> }

// The verdict has the true words, or else says that too much is lost.
pub spec fn is_honest(verdict: Verdict, words: Inscription) -> Bool {
  verdict is :too_much_lost or (verdict is :recovered(found, _) and found == words)
}

// The shards of at least the minimum length were read correctly, and cover all of the band but the
// loss allowance. They may overlap, and the shorter ones may be anything at all.
pub spec fn is_within_promise(pattern: Pattern, stamped: [Mark], shards: [Shard]) -> Bool {
  all_broke_from(shards.filter(shard => shard.size >= pattern.min_shard), stamped)
    and range_list(0, stamped.size).count(at => not is_covered(pattern, stamped, shards, at))
      <= pattern.loss
}

spec fn is_covered(pattern: Pattern, stamped: [Mark], shards: [Shard], at: Int) -> Bool {
  any shard in shards {
    shard.size >= pattern.min_shard and any place in 0..stamped.size {
      broke_from(shard, stamped, place) and is_in_run(at, place, shard.size, stamped.size)
    }
  }
}

pub fn recover(layout: Layout, shards: [Shard]) -> Reading {
  // The words come back from every break within the promise, and so does the whole band.
  claim every words: Inscription {
    every stamped: List<Mark> {
      if is_band_for(layout, words, stamped)
          and is_within_promise(layout.pattern, stamped, shards) {
        result.verdict is :recovered(found, _)
          and found == words
          and result.known == stamped.map(mark => some(mark))
      }
    }
  }

  // Shards that were read correctly never give the wrong words, or a wrong mark or place.
  claim every words: Inscription {
    every stamped: List<Mark> {
      if is_band_for(layout, words, stamped) and all_broke_from(shards, stamped) {
        is_honest(result.verdict, words)
          and is_true_to(result.known, stamped)
          and every piece in result.pieces {
            every place in 0..stamped.size {
              if broke_from(piece.shard, stamped, place) {
                piece.fit == :only(place) or piece.fit == :several
              }
            }
          }
      }
    }
  }

  // Any shards at all get a verdict.
  claim never panics
  claim terminates

  // Every shard is reported, and is given a place just when it fits there and nowhere else.
  claim is_permutation(result.pieces.map(piece => piece.shard), folded(layout, shards))
  claim every piece in result.pieces {
    if piece.fit is :only(place) { has_one_place(result.known, piece.shard, place) }
  }

  claim every piece in result.pieces {
    every place in 0..result.known.size {
      if has_one_place(result.known, piece.shard, place) { piece.fit == :only(place) }
    }
  }

  prove every stamped: List<Mark> {
    if is_within_promise(layout.pattern, stamped, shards) {
      is_enough(
        layout.pattern,
        stamped,
        marks.sorted(shards).filter(shard => shard.size >= layout.pattern.min_shard),
      )
    }
  } by {
    long_shards_are_enough(layout.pattern, stamped, shards, marks.sorted(shards))
  }

  recover_sorted(layout, marks.sorted(folded(layout, shards)))
}

fn folded(layout: Layout, lines: [Shard]) -> List<Shard> {
  lines.map(line => turns.fold(line, layout.pattern.marks))
}

fn recover_sorted(layout: Layout, shards: [Shard]) -> Reading {
  // Short shards are only used if they're needed, so that a stray chip can't spoil a sure reading.
  var known = layout.grid.markers()
  var verdict =
    attempt(layout, shards.filter(shard => shard.size >= layout.pattern.min_shard), edit known)
  if verdict is :too_much_lost { verdict = attempt(layout, shards, edit known) }

  pieces = shards.map(shard => Piece { shard, fit: placing.fit(known, shard) })
  Reading { verdict, known, pieces }
}

// Adds to `known` what the shards show, and then the rest of the band if the parity gives it.
fn attempt(layout: Layout, shards: [Shard], edit known: List<Mark?>) -> Verdict {
  proved require known.size == layout.pattern.marks
  claim known.size == layout.pattern.marks
  claim every words: Inscription {
    every stamped: List<Mark> {
      if is_band_for(layout, words, stamped)
          and all_broke_from(shards, stamped)
          and is_true_to(old known, stamped) {
        is_honest(result, words) and is_true_to(known, stamped)
      }
    }
  }

  claim every words: Inscription {
    every stamped: List<Mark> {
      if is_band_for(layout, words, stamped)
          and is_enough(layout.pattern, stamped, shards)
          and old known == layout.grid.markers() {
        result is :recovered(found, _)
          and found == words
          and known == stamped.map(mark => some(mark))
      }
    }
  }

  known = placing.settle(copy known, shards) catch _ { return :disagreement }
  prove every stamped: List<Mark> {
    if is_true_to(old known, stamped)
        and is_enough(layout.pattern, stamped, shards)
        and old known == layout.grid.markers() {
      layout.pattern.allows(covered(layout.pattern, stamped, shards))
        and has_kept_marks(known, covered(layout.pattern, stamped, shards))
    }
  } by {
    break_is_allowed(layout.pattern, stamped, shards)
    covered_marks_are_known(layout, stamped, shards, known)
  }

  Restored { words, marks, spare_checks } = band.restore(layout, known) catch e {
    return match e {
      :too_few_bits => :too_much_lost
      :contradiction => :disagreement
    }
  }

  known = marks.map(mark => some(mark))
  :recovered(words, spare_checks)
}

// The promise isn't empty: a band that has lost its whole allowance is still within it.
pub proof fn allowance_can_be_lost(pattern: Pattern, stamped: [Mark]) {
  require stamped.size == pattern.marks, pattern.min_shard + pattern.loss <= pattern.marks

  claim is_within_promise(pattern, stamped, [stamped[pattern.loss..].map(mark => some(mark))])

  shard = stamped[pattern.loss..].map(mark => some(mark))
  prove broke_from(shard, stamped, pattern.loss)
  prove range_list(pattern.loss, stamped.size)
      .count(at => not is_covered(pattern, stamped, [shard], at))
    == 0
}

// The order in which shards are entered never changes the result.
pub proof fn order_is_ignored(layout: Layout, entered: [Shard], reordered: [Shard]) {
  require is_permutation(entered, reordered)

  claim if recover(layout, entered) returns first and recover(layout, reordered) returns second {
    first == second
  }

  one_sorted_order(entered, reordered)
}

proof fn one_sorted_order(first: [Shard], second: [Shard]) {
  require is_permutation(first, second)

  claim marks.sorted(first) == marks.sorted(second)

  prove is_permutation(marks.sorted(first), marks.sorted(second))
}

// The markers alone place every shard that has the stated minimum length, wherever it broke from.
pub proof fn long_shards_are_placed(layout: Layout, stamped: [Mark], shard: [Mark?], place: Int) {
  require layout.grid.markers() returns _, is_true_to(layout.grid.markers(), stamped)
  require shard.size >= layout.pattern.min_shard, broke_from(shard, stamped, place)

  claim if placing.fit(layout.grid.markers(), shard) returns found { found == :only(place) }

  placing.long_shard_is_placed(layout.grid.markers(), stamped, shard, place, layout.grid.period)
}
