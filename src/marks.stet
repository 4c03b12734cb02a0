// The two stamps, and how runs of their marks are printed.

// True is the cross, typed x, and false is the ring, typed o.
pub type Mark = Bool

// The marks on one piece of the rim, from left to right. One that can't be read is none.
pub type Shard = List<Mark?>

const group_size = 5

// Prints marks in small groups, so that they're easy to count. An unknown mark is a dot.
pub fn show_known(marks: [Mark?]) -> Text {
  var text = ""
  for at, mark in marks {
    if at > 0 and at % group_size == 0 { text.push(' ') }
    text.push(
      if mark is some(is_cross) {
        if is_cross { 'x' } else { 'o' }
      } else {
        '.'
      }
    )
  }

  text
}

pub fn show(marks: [Mark]) -> Text { show_known(marks.map(mark => some(mark))) }
