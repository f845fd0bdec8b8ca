// Stretches of luminosity blocks. A run's blocks are numbered from 1.

import json { Json }

// The blocks from `first` to `last`, including both.
pub data Interval is Json { first: Int, last: Int }

pub spec fn covers(intervals: [Interval], block: Int) -> Bool {
  any interval in intervals { interval.first <= block <= interval.last }
}

// None is empty, and each ends at least one block short of every later one.
pub spec fn are_sorted_and_apart(intervals: [Interval]) -> Bool {
  (every interval in intervals { interval.first <= interval.last })
    and every j in 0..intervals.size {
      every i in 0..j { intervals[i].last + 1 < intervals[j].first }
    }
}

// Returns the chosen blocks as the fewest intervals. `is_chosen[0]` is about block 1.
pub fn merge(is_chosen: [Bool]) -> List<Interval> {
  claim are_sorted_and_apart(result)
  claim every block: Int {
    covers(result, block) == (1 <= block <= is_chosen.size and is_chosen[block - 1])
  }

  var merged = List<Interval>()
  for at in 0..is_chosen.size {
    if not is_chosen[at] { continue }
    if merged.last() is some(latest) and latest.last == at {
      merged[merged.size - 1].last = at + 1
    } else {
      merged.push(Interval { first: at + 1, last: at + 1 })
    }
  }

  merged
}

expect merge([]).is_empty()
expect merge([false, false]).is_empty()
expect merge([true, true, true]) == [Interval { first: 1, last: 3 }]

expect merge([true, false, true, true])
  == [Interval { first: 1, last: 1 }, Interval { first: 3, last: 4 }]
