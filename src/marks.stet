// What one subsystem's crew has said about each block of a run.

import ./intervals { Interval, are_sorted_and_apart, covers }

pub table Mark | letter: Ascii {
  unmarked     | '-'
  good         | 'g'
  bad          | 'b'
}

// `by_block[0]` is block 1's. The list ends at the last block that has been marked, so a run can
// grow without a change to it.
pub data Marks { by_block: List<Mark> = [] }

pub fn Marks.at(self, block: Int) -> Mark {
  if 1 <= block <= @by_block.size { @by_block[block - 1] } else { :unmarked }
}

// Returns the last block that's good or bad, or 0 if none is.
pub fn Marks.last_marked(self) -> Size {
  claim result == 0 or @at(result) != :unmarked
  claim every block: Int { block <= result or @at(block) == :unmarked }

  at = @by_block.find_last_where(mark => mark != :unmarked) else return 0
  at + 1
}

// Gives the blocks in `stretches` this mark.
pub fn Marks.set(edit self, stretches: [Interval], mark: Mark) {
  require every stretch in stretches { 1 <= stretch.first <= stretch.last }
  claim every block: Int {
    @at(block) == if covers(stretches, block) { mark } else { (old self).at(block) }
  }

  // The list only grows to hold a new mark, so it's unchanged if every block's mark is.
  claim @by_block.size == (old @by_block).size
    or (@by_block.size > (old @by_block).size and @at(@by_block.size) == mark)

  // Each block is written once, however many stretches overlap on it.
  in_order = stretches.sorted_by(stretch => stretch.first)
  var done_to = 0
  for i, stretch in in_order {
    invariant done_to == 0 or any earlier in in_order[..i] { earlier.last == done_to }
    invariant every block: Int {
      @at(block) == if covers(in_order[..i], block) { mark } else { (old self).at(block) }
    }

    @by_block.grow_to(stretch.last, :unmarked)
    for at in max(stretch.first - 1, done_to)..stretch.last { @by_block[at] = mark }
    done_to = max(done_to, stretch.last)
  }
}

// Returns the blocks that have this mark.
pub fn Marks.intervals_of(self, wanted: Mark) -> List<Interval> {
  claim are_sorted_and_apart(result)
  claim every block: Int {
    covers(result, block) == (1 <= block <= @by_block.size and @at(block) == wanted)
  }

  intervals.merge(@by_block.map(mark => mark == wanted))
}

// They're stored as a letter for each block, as in "ggb--g", so that one small row holds a
// subsystem's flags for a whole run.
pub Marks is Shown, FromText {
  fn text(self) -> Text {
    claim result.bytes == @by_block.map(mark => u8(mark.letter))

    var letters = ""
    for mark in @by_block { letters.push(mark.letter) }
    letters
  }

  fn read(text: Str) -> Marks? {
    claim every marks: Marks {
      if text.bytes == marks.by_block.map(mark => u8(mark.letter)) { result == marks }
    }

    var by_block = List<Mark>()
    for letter in text.bytes {
      by_block.push(try Mark.all.first_where(mark => mark.letter == letter))
    }

    Marks { by_block }
  }
}

pub proof fn reads_back(marks: Marks) { claim Marks.read(marks.text()) == marks }

expect Marks.read("g-b") == Marks { by_block: [:good, :unmarked, :bad] }
expect Marks.read("g?") is none

test "marks read back as they were stored" (marks: Marks) {
  expect Marks.read(marks.text()) == marks
}

test "stretches may overlap, nest and come in any order" {
  var marks = Marks { by_block: [:bad, :bad] }
  pairs = [(9, 9), (3, 4), (2, 6), (5, 7), (3, 3)]
  marks.set(pairs.map(((first, last)) => Interval { first, last }), :good)
  expect marks.text() == "bgggggg-g"
}
