// Labels, by which a reader tells the shards apart.
import ./marks { Shard }

// What the reader has pencilled on a shard.
pub type Label = Text where 1 <= it.size <= max_label_size and it.bytes.all(is_label_character)

// A shard as it was entered.
pub data Line { label: Label?, shard: Shard }

pub const max_label_size = 16

fn is_label_character(byte: u8) -> Bool {
  byte is 'A'..='Z' | 'a'..='z' | '0'..='9' | '.' | '/' | '-' | '_'
}

pub fn without_labels(lines: [Line]) -> List<Shard> { lines.map(line => line.shard) }
