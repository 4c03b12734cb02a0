// A whole rim has no visible start, so its line may go round more than once.
import ./markers { Length }
import ./marks { Mark, Shard }

// Returns the one turn that a line shows, from its first mark, with each mark that was read on any
// turn. If its turns differ anywhere, it's kept whole, and so is too long to fit any place.
pub fn fold(line: [Mark?], band_size: Length) -> Shard {
  var turn = copy line.first_items(band_size)
  for step in band_size..line.size {
    mark = line[step] else continue
    if turn[step % band_size] == some(not mark) { return line }
    turn[step % band_size] = mark
  }

  turn
}
