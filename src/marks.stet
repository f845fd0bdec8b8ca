// What one subsystem's crew has said about each block of a run.

import ./intervals { Interval, covers }

pub table Mark | letter: Ascii {
  unmarked     | '-'
  good         | 'g'
  bad          | 'b'
}

// `by_block[0]` is block 1's. The list ends at the last block that has been marked, so a run can
// grow without a change to it.
pub data Marks { by_block: List<Mark> = [] }

pub fn Marks.at(self, block: Int) -> Mark {
  if 1 <= block <= @by_block.size { @by_block[block - 1] } else { :unmarked }
}

// Gives the blocks in `stretches` this mark.
pub fn Marks.set(edit self, stretches: [Interval], mark: Mark) {
  require every stretch in stretches { 1 <= stretch.first <= stretch.last }
  claim every block: Int {
    @at(block) == if covers(stretches, block) { mark } else { (old self).at(block) }
  }

  // The list only grows to hold a new mark, so it's unchanged if every block's mark is.
  claim @by_block.size == (old @by_block).size
    or (@by_block.size > (old @by_block).size and @at(@by_block.size) == mark)

  for stretch in stretches {
    @by_block.grow_to(stretch.last, :unmarked)
    for at in stretch.first - 1..stretch.last { @by_block[at] = mark }
  }
}

// Returns the blocks that have this mark.
pub fn Marks.intervals_of(self, wanted: Mark) -> List<Interval> {
  intervals.merge(@by_block.map(mark => mark == wanted))
}

// They're stored as a letter for each block, as in "ggb--g", so that one small row holds a
// subsystem's flags for a whole run.
pub Marks is Shown, FromText {
  fn text(self) -> Text {
    var letters = ""
    for mark in @by_block { letters.push(mark.letter) }
    letters
  }

  fn read(text: Str) -> Marks? {
    var by_block = List<Mark>()
    for letter in text.bytes {
      by_block.push(try Mark.all.first_where(mark => mark.letter == letter))
    }

    Marks { by_block }
  }
}

expect Marks.read("g-b") == Marks { by_block: [:good, :unmarked, :bad] }
expect Marks.read("g?") is none

test "marks read back as they were stored" (marks: Marks) {
  expect Marks.read(marks.text()) == marks
}
