// Reads the lines of shards that the reader has typed.
import ./labels { Label, Line }
import ./marks { Mark, Shard }

// `lines` are those that have marks. `skipped_shards` has the line numbers of the comments that may
// have been meant as shards whose labels begin with #.
pub data Parsed { lines: List<Line>, skipped_shards: List<Int> }

// Lines count from 1.
pub data NotAMark { line: Int }
pub data NotALabel { line: Int }

const line_ends = ascii_set("\r\n")
const blanks = ascii_set(" \t")

pub fn parse(input: [u8]) -> Parsed {
  text = plain_text(input)
  var lines = List<Line>(), skipped_shards = List<Int>(), number = 0
  for typed in text.split_in(line_ends) {
    number += 1
    line = parse_line(typed, number)
    if not line.shard.is_empty() {
      lines.push(line)
    } else if is_skipped_shard(typed, number) {
      skipped_shards.push(number)
    }
  }

  Parsed { lines, skipped_shards }
}

// The line is a comment, and directly after its # come a good label and some marks.
fn is_skipped_shard(typed: [u8], number: Int) -> Bool {
  comment = typed.trim_chars(blanks).strip_prefix("#") else return false
  line = parse_line(comment, number) catch _ { return false }
  line.label is some(label) and comment.starts_with(label) and not line.shard.is_empty()
}

// Drops a byte-order mark, and leaves one byte at the end of each line.
fn plain_text(input: [u8]) -> List<u8> {
  (input.strip_prefix("\u{feff}") else input).replace("\r\n", "\n")
}

// A line may begin with a label and a colon, and # starts a comment.
fn parse_line(typed: [u8], number: Int) -> Line {
  (before, after) = typed.cut('#').0.cut(':')
  var label: Label? = none
  if after is not none {
    label = parse_label(before) else fail NotALabel { line: number }
  }

  shard = parse_shard(after else before) else fail NotAMark { line: number }
  Line { label, shard }
}

fn parse_label(typed: [u8]) -> Label? { Label.of(try typed.trim_chars(blanks).utf8()) }

// Spaces are ignored. A dot is a mark that can't be read, and those at either end are dropped.
fn parse_shard(typed: [u8]) -> Shard? {
  var shard = List<Mark?>()
  for byte in typed {
    match byte {
      'x' | 'X' => shard.push(true)
      'o' | 'O' => shard.push(false)
      '.' => if not shard.is_empty() { shard.push(none) }
      ' ' | '\t' => {}
      else => return none
    }
  }

  if shard.find_last_where(mark => mark is not none) is some(last_read) {
    shard.truncate(last_read + 1)
  }

  shard
}
