import ./marks
import ./pots { marks_of }

fn folded(line: Str, band_size: Length) -> Text {
  marks.show_known(fold(marks_of(line), band_size)).replace(" ", "")
}

test "a line of up to one turn is left as it is" {
  expect folded("x.o", 3) == "x.o"
  expect folded("x.o", 4) == "x.o"
}

test "a mark that was read on any turn replaces a dot" {
  expect folded("x.oxx", 3) == "xxo"
  expect folded("xxo..o", 3) == "xxo"
  expect folded("x.ox.oxo", 3) == "xoo"
}

test "a turn keeps the band's length, even if it ends with a dot" {
  expect folded("xo.x", 3) == "xo."
}

test "later turns can't differ behind a dot on the first" {
  expect folded("x.oxxoxo", 3) == "x.oxxoxo"
}
