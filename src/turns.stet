// A whole rim has no visible start, so its line may go round more than once.
import ./markers { Length, are_opposite }
import ./marks { Mark, Shard }
import ./placing { broke_from }

part proofs/turns

// No mark of the line differs from the band, going on from `place` for any number of turns.
pub spec fn was_read_from(line: [Mark?], band: [Mark], place: Int) -> Bool {
  0 <= place < band.size
    and every step in 0..line.size { line[step] != some(not band[(place + step) % band.size]) }
}

pub spec fn all_were_read_from(lines: [Shard], band: [Mark]) -> Bool {
  every line in lines {
    any place in 0..band.size { was_read_from(line, band, place) }
  }
}

pub spec fn is_cut_from(run: [Mark?], line: [Mark?], first: Int) -> Bool {
  0 <= first <= line.size - run.size
    and every step in 0..run.size { run[step] == line[first + step] }
}

spec fn turns_agree(line: [Mark?], band_size: Length) -> Bool {
  every one in 0..line.size {
    every other in 0..line.size {
      if one % band_size == other % band_size { not are_opposite(line[one], line[other]) }
    }
  }
}

// The turn has each mark that the line has before `end`.
pub spec fn keeps_marks(turn: [Mark?], line: [Mark?], band_size: Length, end: Int) -> Bool {
  turn.size == min(line.size, band_size)
    and end <= line.size
    and every step in 0..end { line[step] is none or turn[step % band_size] == line[step] }
}

spec fn invents_nothing(turn: [Mark?], line: [Mark?], band_size: Length) -> Bool {
  every at in 0..turn.size {
    any step in 0..line.size { step % band_size == at and line[step] == turn[at] }
  }
}

// Returns the one turn that a line shows, from its first mark, with each mark that was read on any
// turn. If its turns differ anywhere, it's kept whole, and so is too long to fit any place.
pub fn fold(line: [Mark?], band_size: Length) -> Shard {
  claim never panics
  claim if turns_agree(line, band_size) {
    keeps_marks(result, line, band_size, line.size) and invents_nothing(result, line, band_size)
  } else {
    result == line
  }

  var turn = copy line.first_items(band_size)
  for step in band_size..line.size {
    invariant keeps_marks(turn, line, band_size, min(step, line.size))
    invariant invents_nothing(turn, line, band_size)

    mark = line[step] else continue
    if turn[step % band_size] == some(not mark) { return line }
    turn[step % band_size] = mark
  }

  turn
}
