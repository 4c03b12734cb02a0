// Puts shards in one fixed order, so that the order in which they were entered can't matter.
import ./labels { Line, without_labels }
import ./marks { Mark, Shard }

part proofs/ordering

// Shards are ordered by their marks: a dot, then o, then x.
pub fn sorted(shards: [Shard]) -> List<Shard> { shards.sorted_by(shard => shard.map(rank)) }

// Lines with the same marks go by their labels, so that the order of entry doesn't show.
pub fn sorted_lines(lines: [Line]) -> List<Line> { lines.sorted_by(line => line_rank(line)) }

fn line_rank(line: Line) -> (List<u8>, Text) { (line.shard.map(rank), line.label else "") }

table rank(mark: Mark?) -> u8 {
  none        => 0
  some(false) => 1
  some(true)  => 2
}
