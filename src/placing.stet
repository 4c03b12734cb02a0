// Places shards round the circle, by the markers and by the marks of shards that are already
// placed.
//
// Here and in the modules that build on this one, a band with gaps has one of three names:
// - `before` is what placing starts from: the markers, and perhaps the marks of some shards.
// - `placed` is that and what the shards add to it, with nothing from the parity.
// - `known` is a band at any stage, so it may have the parity's marks too.
import ./markers { are_opposite, tells_apart }
import ./marks { Mark, Shard }

part proofs/placing

// A place is the position of a shard's first mark, counted from 0.
pub type Fit = nowhere | only(Size) | several

// Two shards each had just one place, and they differ where they overlap.
pub data Clash {}

// The shard differs from no known mark if it's put at `place`.
pub spec fn fits(known: [Mark?], shard: [Mark?], place: Int) -> Bool {
  0 <= place < known.size and shard.size <= known.size and every step in 0..shard.size {
    not are_opposite(known[round(place + step, known.size)], shard[step])
  }
}

pub spec fn round(at: Int, size: Int) -> Int {
  if at < size { at } else { at - size }
}

// No known mark differs from the band that was really stamped.
pub spec fn is_true_to(known: [Mark?], band: [Mark]) -> Bool {
  known.size == band.size and every at in 0..band.size { known[at] != some(not band[at]) }
}

pub spec fn broke_from(shard: [Mark?], band: [Mark], place: Int) -> Bool {
  0 <= place < band.size and shard.size <= band.size and every step in 0..shard.size {
    shard[step] != some(not band[round(place + step, band.size)])
  }
}

pub spec fn all_broke_from(shards: [Shard], band: [Mark]) -> Bool {
  every shard in shards {
    any place in 0..band.size { broke_from(shard, band, place) }
  }
}

pub spec fn has_one_place(known: [Mark?], shard: [Mark?], place: Int) -> Bool {
  fits(known, shard, place) and every other in 0..known.size {
    if fits(known, shard, other) { other == place }
  }
}

// Each mark that can be read on the shard is known, if it's put at `place`.
spec fn has_marks(known: [Mark?], shard: [Mark?], place: Int) -> Bool {
  every step in 0..shard.size {
    shard[step] is none or known.get(round(place + step, known.size)) is some(some(_))
  }
}

// If `before` leaves the shard just one place, then its marks are known there.
pub spec fn is_laid(before: [Mark?], shard: [Mark?], placed: [Mark?]) -> Bool {
  every place in 0..before.size {
    if has_one_place(before, shard, place) { has_marks(placed, shard, place) }
  }
}

// Wherever the shard fits, its marks are known.
spec fn adds_nothing(known: [Mark?], shard: [Mark?]) -> Bool {
  every place in 0..known.size {
    if fits(known, shard, place) { has_marks(known, shard, place) }
  }
}

// Placing the shards by these marks would add nothing to them.
pub spec fn is_settled(placed: [Mark?], shards: [Shard]) -> Bool {
  every shard in shards { is_laid(placed, shard, placed) }
}

pub spec fn forgets_nothing(before: [Mark?], after: [Mark?]) -> Bool {
  after.size == before.size
    and every at in 0..before.size { before[at] is none or after[at] == before[at] }
}

// Any true marks that include `before`, and to which true shards add nothing, include `placed`.
pub spec fn is_implied(placed: [Mark?], before: [Mark?], shards: [Shard]) -> Bool {
  every other: List<Mark?> {
    if is_end_of(other, before, shards) { forgets_nothing(placed, other) }
  }
}

// Placing could end here: `placed` includes `before`, and each shard fits it and adds nothing.
pub spec fn is_end_of(placed: [Mark?], before: [Mark?], shards: [Shard]) -> Bool {
  forgets_nothing(before, placed) and is_settled(placed, shards) and every shard in shards {
    any place in 0..placed.size { fits(placed, shard, place) }
  }
}

// `placed` has just what placing the shards adds to `before`.
pub spec fn settles_to(before: [Mark?], shards: [Shard], placed: [Mark?]) -> Bool {
  is_end_of(placed, before, shards) and is_implied(placed, before, shards)
}

// The known marks place one of the shards, and it shows the mark at `at`.
pub spec fn is_shown(known: [Mark?], shards: [Shard], at: Int) -> Bool {
  any shard in shards {
    any place in 0..known.size {
      has_one_place(known, shard, place) and any step in 0..shard.size {
        shard[step] is not none and round(place + step, known.size) == at
      }
    }
  }
}

pub spec fn marks_shown(known: [Mark?], shards: [Shard]) -> Int {
  range_list(0, known.size).count(at => is_shown(known, shards, at))
}

pub fn fit(known: [Mark?], shard: [Mark?]) -> Fit {
  // A shard is given a place just when it fits there and nowhere else.
  claim if result is :only(chosen) { has_one_place(known, shard, chosen) }
  claim if result is :nowhere {
    every place in 0..known.size { not fits(known, shard, place) }
  }

  claim if result is :several {
    any first in 0..known.size {
      any second in 0..first { fits(known, shard, first) and fits(known, shard, second) }
    }
  }

  // A shard is never put anywhere but where it came from, nor said to belong nowhere.
  claim every band: List<Mark> {
    every place in 0..band.size {
      if is_true_to(known, band) and broke_from(shard, band, place) {
        result == :only(place) or result == :several
      }
    }
  }

  if shard.size > known.size { return :nowhere }
  var found: Fit = :nowhere
  for place in 0..known.size {
    if not agrees(known, shard, place) { continue }
    if found is :only(_) { return :several }
    found = :only(place)
  }

  found
}

// The shard shows `size` marks in a row, from its step `start`. On a whole rim, they may go on past
// its last mark.
pub spec fn shows_run(shard: [Mark?], start: Int, size: Int, band_size: Int) -> Bool {
  0 <= start < band_size
    and size <= band_size
    and every step in 0..size { shard.get(round(start + step, band_size)) is some(some(_)) }
}

// A shard with a run that's long enough to tell every two places apart is put where it came from.
pub proof fn long_shard_is_placed(
  known: [Mark?],
  band: [Mark],
  shard: [Mark?],
  place: Int,
  start: Int,
  reach: Int,
) {
  require is_true_to(known, band),
    broke_from(shard, band, place),
    shows_run(shard, start, reach, band.size)
  require every first in 0..known.size {
    every second in 0..known.size {
      if first != second { tells_apart(known, first, second, reach) }
    }
  }

  claim has_one_place(known, shard, place)
  claim if fit(known, shard) returns found { found == :only(place) }

  prove every first in 0..known.size {
    every second in 0..first {
      not (fits(known, shard, first) and fits(known, shard, second))
    }
  } by {
    run_rules_one_out(known, shard, start, reach, first, second)
  }
}

fn agrees(known: [Mark?], shard: [Mark?], place: Size) -> Bool {
  require place < known.size, shard.size <= known.size
  claim result == fits(known, shard, place)

  for step, seen in shard {
    mark = known[wrapped(place + step, known.size)] else continue
    if seen == some(not mark) { return false }
  }

  true
}

// Adds the marks of each shard that has just one place. Those may rule out places for the others,
// so it goes on until no more can be placed.
pub fn settle(take before: List<Mark?>, shards: [Shard]) -> List<Mark?> {
  // Shards that were read correctly never clash, and never give a wrong mark.
  claim every band: List<Mark> {
    if is_true_to(old before, band) and all_broke_from(shards, band) {
      succeeds and is_true_to(result, band)
    }
  }

  claim if succeeds { result.size == (old before).size }

  // No shard that `before` places is left out.
  claim if succeeds {
    every shard in shards { is_laid(old before, shard, result) }
  }

  // It stops just when there's nothing to add, so any true marks that are settled include its own.
  claim if succeeds {
    forgets_nothing(old before, result) and is_settled(result, shards)
  }

  claim if succeeds { is_implied(result, old before, shards) }

  // Placing the same shards again adds nothing, even if some were misread.
  claim if is_settled(old before, shards) { succeeds and result == old before }

  var placed = before, waiting = List.filled_by(shards.size, index => index)
  loop {
    // A true shard's only place is its own, so each round leaves the known marks true.
    invariant every band: List<Mark> {
      if is_true_to(old before, band) and all_broke_from(shards, band) { is_true_to(placed, band) }
    }

    // The first round is judged by `before` alone.
    invariant (placed == old before and waiting == range_list(0, shards.size))
      or every shard in shards { is_laid(old before, shard, placed) }

    invariant if is_settled(old before, shards) { placed == old before }
    invariant forgets_nothing(old before, placed) and is_implied(placed, old before, shards)
    invariant every index in 0..shards.size {
      waiting.has(index) or adds_nothing(placed, shards[index])
    }

    decreases placed.count(mark => mark is none)

    // Every shard in a round is judged by the same marks, so none gains from coming first.
    so_far = copy placed
    var undecided = List<Int>()
    for done, index in waiting {
      invariant forgets_nothing(so_far, placed)
      invariant if is_settled(old before, shards) { placed == old before }
      invariant every earlier in 0..done { is_laid(so_far, shards[waiting[earlier]], placed) }
      invariant is_implied(placed, old before, shards)
      invariant every earlier in 0..done {
        undecided.has(waiting[earlier]) or adds_nothing(placed, shards[waiting[earlier]])
      }

      match fit(so_far, shards[index]) {
        :only(place) => lay(edit placed, shards[index], place)
        :several => undecided.push(index)
        :nowhere => {}
      }
    }

    if placed == so_far { return placed }
    waiting = undecided
  }
}

fn lay(edit placed: List<Mark?>, shard: [Mark?], place: Size) {
  claim every band: List<Mark> {
    if is_true_to(old placed, band) and broke_from(shard, band, place) {
      succeeds and is_true_to(placed, band)
    }
  }

  proved require place < placed.size, shard.size <= placed.size
  claim if succeeds {
    forgets_nothing(old placed, placed) and has_marks(placed, shard, place)
  }

  // It adds no marks but the shard's.
  claim if fits(old placed, shard, place) and has_marks(old placed, shard, place) {
    succeeds and placed == old placed
  }

  claim every more: List<Mark?> {
    if forgets_nothing(old placed, more)
        and fits(more, shard, place)
        and has_marks(more, shard, place) {
      forgets_nothing(placed, more)
    }
  }

  for step, seen in shard {
    mark = seen else continue
    at = wrapped(place + step, placed.size)
    if placed[at] == some(not mark) { fail Clash {} }
    placed[at] = mark
  }
}

pub fn all_fit(known: [Mark?], shards: [Shard]) -> Bool {
  claim result == every shard in shards {
    any place in 0..known.size { fits(known, shard, place) }
  }

  shards.all(shard => fit(known, shard) is not :nowhere)
}

// How many of the band's marks can be read on a shard that has just one place.
pub fn count_shown(known: [Mark?], shards: [Shard]) -> Size {
  claim result == marks_shown(known, shards)

  var shown = List.filled(known.size, false)
  for done, shard in shards {
    :only(place) = fit(known, shard) else continue
    for step, seen in shard {
      invariant every at in 0..known.size {
        shown[at]
          == (is_shown(known, shards[..done], at) or any earlier in 0..step {
            shard[earlier] is not none and round(place + earlier, known.size) == at
          })
      }

      if seen is not none { shown[wrapped(place + step, known.size)] = true }
    }
  }

  shown.count(is_read => is_read)
}

// Takes a position that's less than two turns round the circle.
fn wrapped(at: Size, size: Size) -> Size {
  if at >= size { at - size } else { at }
}
