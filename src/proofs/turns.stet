// Why folding a line that was read correctly loses nothing.
part of turns

// A line that was read correctly folds into a true shard, at the same place and with all its marks.
pub proof fn true_line_folds(line: [Mark?], band: [Mark], band_size: Length, place: Int) {
  require band.size == band_size, was_read_from(line, band, place)

  claim turns_agree(line, band_size)
  claim broke_from(fold(line, band_size), band, place)
  claim keeps_marks(fold(line, band_size), line, band_size, line.size)
}

pub proof fn run_folds_into_line(
  line: [Mark?],
  band: [Mark],
  band_size: Length,
  place: Int,
  run: [Mark?],
  first: Int,
) {
  require band.size == band_size, was_read_from(line, band, place), is_cut_from(run, line, first)

  claim placing.has_part(fold(line, band_size), fold(run, band_size), first % band_size, band_size)

  prove every step in 0..run.size {
    run[step] is none
      or fold(line, band_size).get(placing.round(first % band_size + step % band_size, band_size))
        == some(run[step])
  }
}

pub proof fn whole_turns_cancel(place: Int, step: Int, band_size: Length) {
  require 0 <= place < band_size, step >= 0

  claim (place + step) % band_size == placing.round(place + step % band_size, band_size)
}

// A line that folds into a true shard was read correctly on every turn.
pub proof fn true_shard_unfolds(line: [Mark?], band: [Mark], band_size: Length, place: Int) {
  require band.size == band_size, broke_from(fold(line, band_size), band, place)

  claim was_read_from(line, band, place)
}
