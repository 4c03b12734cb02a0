// The card that the potter stamps from. All but the marks is in comments, so it also reads as a
// list of shards.
import ./layout { Layout }
import ./marks { Mark }
import ./plan { Millimetres, Pot }
import ./search { longest_band }

// Each row is one block of the band.
pub fn text(pot: Pot, layout: Layout, band: [Mark]) -> Text {
  pattern = layout.pattern

  // Any excess would add up mark by mark, and carry the band past its own start.
  whole: Millimetres = pot.circumference
  spacing = whole.div(band.size, :floor)

  shard_length = length(pot, band.size, pattern.min_shard)
  loss_length = length(pot, band.size, pattern.loss)
  var card = """
    # Pattern {pattern}. Keep this code, since reading the shards needs it.
    # Stamp {band.size} marks from left to right, one every {spacing} mm.
    # Minimum shard: {pattern.min_shard.with_noun("mark", "marks")} ({shard_length} mm).
    # Loss allowance: {pattern.loss.with_noun("mark", "marks")} ({loss_length} mm).

    """
  if band.size > longest_band {
    limit = longest_band.with_commas()
    card.add("# Without the code, rim identify can't find a band of over {limit} marks.\n")
  }

  for start in 0..band.size by layout.grid.period {
    row = marks.show(band[start..start + layout.grid.period])
    card.add("{row}  # from {length(pot, band.size, start)} mm\n")
  }

  card
}

// How much of the rim `count` marks take up. The band is spaced so that it closes the circle.
fn length(pot: Pot, band_size: Int, count: Int) -> Millimetres {
  whole: Millimetres = pot.circumference
  whole.mul_div(count, band_size, :half_up)
    else panic("part of the rim is no longer than all of it")
}
