// Puts each line's label on its piece of a reading. The reading itself is made without them.
import ./layout { Layout }
import ./markers { Length }
import ./marks { Line }
import ./recovery { Reading }
import ./turns

pub fn recover(layout: Layout, lines: [Line]) -> Reading {
  var reading = recovery.recover(layout, marks.without_labels(lines))
  if lines.all(line => line.label is none) { return reading }  // This saves sorting them again.

  // The pieces are ordered by the marks that they show, so these lines are in the same order.
  for at, line in marks.sorted_lines(folded(lines, layout.pattern.marks)) {
    reading.pieces[at].label = line.label
  }

  reading
}

fn folded(lines: [Line], band_size: Length) -> List<Line> {
  lines.map(line => Line { label: line.label, shard: turns.fold(line.shard, band_size) })
}
