// Puts each line's label on its piece of a reading. The reading itself is made without them.
import ./labels { Line, without_labels }
import ./layout { Layout }
import ./markers { Length }
import ./ordering
import ./recovery { Piece, Reading }
import ./turns

pub fn recover_labelled(layout: Layout, lines: [Line]) -> Reading {
  // But for its labels, the reading is the one that the marks alone give.
  claim recovery.recover_unlabelled(layout, without_labels(lines)) returns _
  claim recovery.recover_unlabelled(layout, without_labels(lines))
    == Reading { ..result, pieces: result.pieces.map(piece => Piece { ..piece, label: none }) }

  // Each line has one piece, placed or not, with that line's label and marks.
  spec shown = result.pieces.map(piece => Line { label: piece.label, shard: piece.shard })
  claim shown == ordering.sorted_lines(folded(lines, layout.pattern.marks))
  claim is_permutation(shown, folded(lines, layout.pattern.marks))

  claim never panics
  claim terminates

  size = layout.pattern.marks
  var reading = recovery.recover_unlabelled(layout, without_labels(lines))

  // The pieces are ordered by the marks that they show, and so are the sorted lines.
  prove reading.pieces.map(piece => piece.shard)
      == without_labels(ordering.sorted_lines(folded(lines, size))) by {
    ordering.labels_keep_order(folded(lines, size))
    prove without_labels(folded(lines, size))
      == without_labels(lines).map(line => turns.fold(line, size))
  }

  if lines.all(line => line.label is none) { return reading }  // This saves sorting them again.
  for at, line in ordering.sorted_lines(folded(lines, size)) {
    reading.pieces[at].label = line.label
  }

  prove reading.pieces.map(piece => Line { label: piece.label, shard: piece.shard })
    == ordering.sorted_lines(folded(lines, size))
  reading
}

fn folded(lines: [Line], band_size: Length) -> List<Line> {
  claim result.size == lines.size and every at in 0..lines.size {
    result[at].label == lines[at].label
      and result[at].shard == turns.fold(lines[at].shard, band_size)
  }

  lines.map(line => Line { label: line.label, shard: turns.fold(line.shard, band_size) })
}

// The order in which lines are entered never changes the result, even if only their labels differ.
pub proof fn order_is_ignored(layout: Layout, entered: [Line], reordered: [Line]) {
  require is_permutation(entered, reordered)

  claim if recover_labelled(layout, entered) returns first
      and recover_labelled(layout, reordered) returns second {
    first == second
  }

  size = layout.pattern.marks
  recovery.order_is_ignored(layout, without_labels(entered), without_labels(reordered))
  ordering.one_order_of_lines(folded(entered, size), folded(reordered, size))
  if recover_labelled(layout, entered) returns first
      and recover_labelled(layout, reordered) returns second {
    prove every at in 0..first.pieces.size { first.pieces[at] == second.pieces[at] }
  }
}
