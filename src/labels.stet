// Puts each line's label on its piece of a reading. The reading itself is made without them.
import ./layout { Layout }
import ./markers { Length }
import ./marks { Line }
import ./recovery { Piece, Reading }
import ./turns

pub fn recover(layout: Layout, lines: [Line]) -> Reading {
  // But for its labels, the reading is the one that the marks alone give.
  claim recovery.recover(layout, marks.without_labels(lines)) returns _
  claim recovery.recover(layout, marks.without_labels(lines))
    == Reading { ..result, pieces: result.pieces.map(piece => Piece { ..piece, label: none }) }

  // Each line has one piece, placed or not, with that line's label and marks.
  spec shown = result.pieces.map(piece => Line { label: piece.label, shard: piece.shard })
  claim is_permutation(shown, lines.map(line => Line {
    ..line,
    shard: turns.fold(line.shard, layout.pattern.marks),
  }))

  claim shown == marks.sorted_lines(folded(lines, layout.pattern.marks))
  claim never panics
  claim terminates

  var reading = recovery.recover(layout, marks.without_labels(lines))
  spec ordered = marks.sorted_lines(folded(lines, layout.pattern.marks))
  prove folded(lines, layout.pattern.marks)
    == lines.map(line => Line { ..line, shard: turns.fold(line.shard, layout.pattern.marks) })
  prove is_permutation(ordered, folded(lines, layout.pattern.marks))
  proof marks.labels_keep_order(folded(lines, layout.pattern.marks))
  prove marks.without_labels(folded(lines, layout.pattern.marks))
    == marks.without_labels(lines).map(line => turns.fold(line, layout.pattern.marks))
  prove reading.pieces.map(piece => piece.shard) == marks.without_labels(ordered)
  if lines.all(line => line.label is none) {  // This saves sorting them again.
    prove every line in ordered { line.label is none }
    prove reading.pieces.map(piece => Line { label: piece.label, shard: piece.shard }) == ordered
    return reading
  }

  // The pieces are ordered by the marks that they show, so these lines are in the same order.
  for at, line in marks.sorted_lines(folded(lines, layout.pattern.marks)) {
    reading.pieces[at].label = line.label
  }

  prove reading.pieces.map(piece => Line { label: piece.label, shard: piece.shard }) == ordered
  reading
}

fn folded(lines: [Line], band_size: Length) -> List<Line> {
  lines.map(line => Line { label: line.label, shard: turns.fold(line.shard, band_size) })
}

// The order in which lines are entered never changes the result, even if only their labels differ.
pub proof fn order_is_ignored(layout: Layout, entered: [Line], reordered: [Line]) {
  require is_permutation(entered, reordered)

  claim if recover(layout, entered) returns first and recover(layout, reordered) returns second {
    first == second
  }

  size = layout.pattern.marks
  recovery.order_is_ignored(layout, marks.without_labels(entered), marks.without_labels(reordered))
  marks.one_order_of_lines(folded(entered, size), folded(reordered, size))
  if recover(layout, entered) returns first and recover(layout, reordered) returns second {
    prove first.pieces.map(piece => Piece { ..piece, label: none })
      == second.pieces.map(piece => Piece { ..piece, label: none })
    prove every at in 0..first.pieces.size { first.pieces[at] == second.pieces[at] }
  }
}
