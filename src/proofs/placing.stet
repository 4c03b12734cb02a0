// Why a shard has no more places than any part of it has.
part of placing

proof fn run_rules_one_out(
  known: [Mark?],
  shard: [Mark?],
  start: Int,
  reach: Int,
  first: Int,
  second: Int,
) {
  spec size = known.size

  require 0 <= first < size, 0 <= second < size, shows_run(shard, start, reach, size)

  spec one = round(first + start, size)
  spec other = round(second + start, size)

  require tells_apart(known, one, other, reach)

  claim not (fits(known, shard, first) and fits(known, shard, second))
}

// The shard has each mark of the part, from its step `start`.
pub spec fn has_part(shard: [Mark?], part: [Mark?], start: Int, band_size: Int) -> Bool {
  0 <= start < band_size and part.size <= band_size and every step in 0..part.size {
    part[step] is none or shard.get(round(start + step, band_size)) == some(part[step])
  }
}

// A part fits wherever its shard does. So if the part has just one place, so has the shard.
pub proof fn part_is_laid(known: [Mark?], shard: [Mark?], place: Int, part: [Mark?], start: Int) {
  require fits(known, shard, place),
    is_laid(known, shard, known),
    has_part(shard, part, start, known.size)

  claim is_laid(known, part, known) and fits(known, part, round(place + start, known.size))

  prove every other in 0..known.size {
    if fits(known, shard, other) { fits(known, part, round(other + start, known.size)) }
  }
}

pub proof fn more_marks_leave_fewer_gaps(fewer: [Mark?], more: [Mark?]) {
  require forgets_nothing(fewer, more)

  claim more.count(mark => mark is none) <= fewer.count(mark => mark is none)

  if fewer.size > 0 {
    more_marks_leave_fewer_gaps(fewer[..fewer.size - 1], more[..more.size - 1])
  }
}
