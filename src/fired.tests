// A pot that's been fired stays readable.
//
// Each file in fired/ is a band from the first version of the program. It's named for its pattern,
// and begins with its words. Between them they have every printable character of the narrow
// alphabets, and every symbol width that can hold a word. They stand for pots that exist, so never
// make them again.
import ./band
import ./inscription { Inscription }
import ./marks
import ./parity
import ./parsing
import ./pots { FiredPot, fire, layout_of }
import ./recovery

const files = embed "fired/"

fn fired_pot(index: Int) -> FiredPot {
  (name, bytes) = files[index]
  FiredPot {
    layout: layout_of(name.trim_suffix(".txt")),
    words: bytes.utf8_lossy().lines()[0].trim_prefix("# "),
    marks: parsing.parse(bytes).lines
      .flat_map(row => row.shard)
      .map(mark => mark else panic("a fired band has no dots")),
  }
}

test "the same words and pattern give the marks that were fired" {
  set_time_limit(120s)
  pot = fired_pot(each(0..files.size))
  expect marks.show(band.encode(pot.layout, pot.words)) == marks.show(pot.marks)
}

test "a fired pot is read, with its whole allowance lost" {
  set_time_limit(120s)
  pot = fired_pot(each(0..files.size))
  reading = recovery.recover_unlabelled(pot.layout, [copy pot.rim()[pot.layout.pattern.loss..]])
  expect reading.verdict is :recovered(words, _) and words == pot.words
}

test "there's a fired pot for every symbol width from 3 up" {
  widths = List.filled_by(files.size, at => parity.symbol_width(fired_pot(at).layout.code.size))
  expect Set.of(widths) == Set.of([3, 4, 5, 6, 7, 8, 9, 10])
}

fn stamped(words: Inscription, code: Str) -> Text {
  marks.show(fire(words, code).marks).replace(" ", "")
}

// These came from a separate encoder, which was written from the description of the format. There's
// one for each alphabet. If one changes, pots that have been fired can no longer be read.
test "each alphabet gives the marks that a separate encoder gave" {
  expect stamped("Made by Ann, 2027", "280-40-30")
    == "ooooxoxxxxxxxxooxxxoxoxxoxxoxooxooooxxxoooooxoxoxooxxxoxxxxoxxxxxxooooooooooxxox"
      + "ooooxoxoxxxoxxooxxxxxoxxxooooxxxoxxoxxooooooxxoxxxooxooxxoxoxoxxxxxoxxxxxxoxxoxx"
      + "ooooxxxoxoxoxxoxxxxxxxoxxxoxxxxoooooooxoooooxxxoxoooxoxoxxoxxooxxxxooxxxoooxooox"
      + "ooooxoxoxxxxxxxoxxxoxoxxxoxxoooxxoxoxooo"
  expect stamped("ANN & TOM", "128-32-6")
    == "ooooxxxoxxxxxxxxxxxxoxooxxooxxxxooooxooxxxxoxxooxxoxxooxoxooxxxoooooxoxxxxooxxoo"
      + "xooxxoxoxxoxoxoxooooxxxoxxxxxoxoxoxxoxoxooxxoooo"
  expect stamped("salt", "90-30-4")
    == "oooxxxxoxxxoxooxxooxoooxxxxoxooooxxoxxoxoxxxoxooooxooxxooooxoooxoxxooxoxxxxxoxxo"
      + "ooooxxxooo"
  expect stamped("KILN #3", "135-45-10")
    == "ooooxxooxoxxxxooxooxxxxoxxoooxooooooxoxxooxxoooooxoxxxooxxoxxxooxxoxxxxxxoxxxooo"
      + "oxxxoooooxooooxxxoxoooxoxoxxxxxxoxxoxooooxoxxxoxooxxxoo"
  expect stamped("Hi!", "50-25-0") == "oooxxoxoxxxxxxxxoxooxoxoxoooxoxxoxxooxxxooxoxooxxo"
  expect stamped("塩釉", "160-33-9")
    == "ooooxoooxxooxooxxxoxoxxxoooxoxooooooxoxxxxoxxxoxxxxooooxoxooxoxxooooxoooxxoxxxxo"
      + "xoooxxxxooooxoxoooooxooxxxxoxooxxooxxxxooxoooooxooooxxooxoxoxooxxxoxoxxxoxxxxooo"
}
