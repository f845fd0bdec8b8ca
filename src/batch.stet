// Builds a list from the database, which it reads a batch of runs at a time.

import sql { Row }
import server/db { Tx }
import ./good_runs { Flags, GoodRun, GoodRunList }
import ./intervals { are_sorted_and_apart, covers }
import ./marks { Marks }
import ./run_store { StoredRun }
import ./study { Scope }

data StoredMarks is Row { run_number: Int, subsystem: Text, marks: Marks }

// Some runs, and their flags in any order.
data Batch { runs: List<StoredRun>, sheets: List<StoredMarks> }

// A list, with the subsystems and runs that it was built for.
pub data ScopedList { scope: Scope, list: GoodRunList }

// Few enough that the largest runs can be worked out without holding up other requests.
const runs_per_batch = 16

// `tx` sees the database at one moment, so a list has all of a request's flags or none of them.
pub fn build_list(edit tx: Tx, scope: Scope) -> GoodRunList {
  // Each part of the list is right for a run that was read.
  claim if succeeds {
    every good in result.runs {
      any read_batch returned batch { batch.gives(good, scope.subsystems) }
    }
  }

  // Each run that was read is in the list, unless it has no good block.
  claim if succeeds {
    every read_batch returned batch { batch.is_in(result.runs, scope.subsystems) }
  }

  // It starts at the study's first run, and asks each time for those after the last one it got.
  claim before read_batch(_, from, to, asked) {
    asked == scope.subsystems
      and to == scope.last_run
      and if read_batch never called {
        from == scope.first_run - 1
      } else {
        last read_batch returned batch and batch.runs.last()?.number == from
      }
  }

  // It reads on until no run is left, so a list is never cut short.
  claim if succeeds { last read_batch returned batch and batch.runs.is_empty() }

  var list = GoodRunList.new(), after: Int = scope.first_run - 1
  loop {
    batch = read_batch(edit tx, after, scope.last_run, scope.subsystems)
    after = batch.runs.last()?.number else return list
    batch.add_to(edit list, scope.subsystems)
  }
}

// Returns the next runs after the one numbered `after`, up to `last`.
fn read_batch(edit tx: Tx, after: Int, last: Int, required: [Text]) -> Batch {
  runs = tx.all<StoredRun>("""
    select * from {run_store.runs()} where number > {after} and number <= {last}
    order by number limit {runs_per_batch}
    """)
  if runs.is_empty() { return Batch { runs, sheets: [] } }

  numbers = runs.map(stored => stored.number)
  found = tx.all<StoredMarks>("""
    select run_number, subsystem, marks from {run_store.sheets()}
    where run_number = any({numbers}) and subsystem = any({required})
    """)

  Batch { runs, sheets: found }
}

// ## From a batch's rows to its runs' parts of the list

// The table's primary key allows only one such row.
spec fn marks_in(sheets: [StoredMarks], run: Int, subsystem: Text) -> Marks? {
  sheet = try sheets.last()
  if sheet.run_number == run and sheet.subsystem == subsystem { return sheet.marks }
  marks_in(sheets[..sheets.size - 1], run, subsystem)
}

spec fn is_good(stored: StoredRun, sheets: [StoredMarks], required: [Text], block: Int) -> Bool {
  1 <= block <= stored.delivered.value.size and every subsystem in required {
    marks_in(sheets, stored.number, subsystem) is some(marks) and marks.at(block) == :good
  }
}

// The spec's rules for one run's part of a list, in terms of the rows.
spec fn is_part_for(
  good: GoodRun,
  stored: StoredRun,
  sheets: [StoredMarks],
  required: [Text],
) -> Bool {
  good.run == stored.number
    and are_sorted_and_apart(good.intervals)
    and good_runs.adds_up(good, stored.delivered.value)
    and every block: Int {
      covers(good.intervals, block) == is_good(stored, sheets, required, block)
    }
}

// `good` is the part for one of the batch's runs, and has a good block.
spec fn Batch.gives(self, good: GoodRun, required: [Text]) -> Bool {
  not good.intervals.is_empty()
    and any stored in @runs { is_part_for(good, stored, @sheets, required) }
}

// Each of the batch's runs that has a good block has its part in `parts`.
spec fn Batch.is_in(self, parts: [GoodRun], required: [Text]) -> Bool {
  every stored in @runs { is_listed(stored, @sheets, parts, required) }
}

spec fn is_listed(
  stored: StoredRun,
  sheets: [StoredMarks],
  parts: [GoodRun],
  required: [Text],
) -> Bool {
  (every block: Int { not is_good(stored, sheets, required, block) })
    or any good in parts { is_part_for(good, stored, sheets, required) }
}

fn Batch.add_to(self, edit list: GoodRunList, required: [Text]) {
  claim if succeeds { (old list.runs).is_prefix_of(list.runs) }
  claim if succeeds { @is_in(list.runs, required) }
  claim if succeeds {
    every i in (old list.runs).size..list.runs.size { @gives(list.runs[i], required) }
  }

  for stored in @runs { list.add(part_for(stored, @sheets, required)) }
}

fn part_for(stored: StoredRun, sheets: [StoredMarks], required: [Text]) -> GoodRun {
  claim is_part_for(result, stored, sheets, required)

  good_runs.good_run(
    stored.number,
    stored.delivered.value,
    flags_of(stored.number, sheets),
    required,
  )
}

fn flags_of(run: Int, sheets: [StoredMarks]) -> Flags {
  claim every subsystem: Text { result.get(subsystem) == marks_in(sheets, run, subsystem) }

  var flags: Flags = Map()
  for sheet in sheets {
    if sheet.run_number == run { flags.put(sheet.subsystem, sheet.marks) }
  }

  flags
}
