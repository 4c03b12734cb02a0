// A whole rim has no visible start, so its line may go round more than once.
import ./markers { Length }
import ./marks { Mark, Shard }

// Returns the one turn that a line shows, from its first mark. If its turns differ anywhere, it's
// kept whole, and so is too long to fit any place.
pub fn fold(line: [Mark], band_size: Length) -> Shard {
  for step in band_size..line.size {
    if line[step] != line[step % band_size] { return line }
  }

  line.first_items(band_size)
}
