// A list is read a few runs at a time. This goes from those rows to the runs' parts of the list.

import sql { Row }
import ./good_runs { Flags, GoodRun, GoodRunList }
import ./intervals { are_sorted_and_apart, covers }
import ./marks { Marks }
import ./run_store { StoredRun }

pub data StoredMarks is Row { run_number: Int, subsystem: Text, marks: Marks }

// Some runs, and their flags in any order.
pub data Batch { runs: List<StoredRun>, sheets: List<StoredMarks> }

// The table's primary key allows only one such row.
spec fn marks_in(sheets: [StoredMarks], run: Int, subsystem: Text) -> Marks? {
  sheet = try sheets.last()
  if sheet.run_number == run and sheet.subsystem == subsystem { return sheet.marks }
  marks_in(sheets[..sheets.size - 1], run, subsystem)
}

spec fn is_good(stored: StoredRun, sheets: [StoredMarks], required: [Text], block: Int) -> Bool {
  1 <= block <= stored.delivered.value.size and every subsystem in required {
    marks_in(sheets, stored.number, subsystem) is some(marks) and marks.at(block) == :good
  }
}

// The spec's rules for one run's part of a list, in terms of the rows.
spec fn is_part_for(
  good: GoodRun,
  stored: StoredRun,
  sheets: [StoredMarks],
  required: [Text],
) -> Bool {
  good.run == stored.number
    and are_sorted_and_apart(good.intervals)
    and good_runs.adds_up(good, stored.delivered.value)
    and every block: Int {
      covers(good.intervals, block) == is_good(stored, sheets, required, block)
    }
}

// `good` is the part for one of the batch's runs, and has a good block.
pub spec fn Batch.gives(self, good: GoodRun, required: [Text]) -> Bool {
  not good.intervals.is_empty()
    and any stored in @runs { is_part_for(good, stored, @sheets, required) }
}

// Each of the batch's runs that has a good block has its part in `parts`.
pub spec fn Batch.is_in(self, parts: [GoodRun], required: [Text]) -> Bool {
  every stored in @runs { is_listed(stored, @sheets, parts, required) }
}

spec fn is_listed(
  stored: StoredRun,
  sheets: [StoredMarks],
  parts: [GoodRun],
  required: [Text],
) -> Bool {
  (every block: Int { not is_good(stored, sheets, required, block) })
    or any good in parts { is_part_for(good, stored, sheets, required) }
}

pub fn Batch.add_to(self, edit list: GoodRunList, required: [Text]) {
  claim if succeeds { (old list.runs).is_prefix_of(list.runs) }
  claim if succeeds { @is_in(list.runs, required) }
  claim if succeeds {
    every i in (old list.runs).size..list.runs.size { @gives(list.runs[i], required) }
  }

  for stored in @runs { list.add(part_for(stored, @sheets, required)) }
}

fn part_for(stored: StoredRun, sheets: [StoredMarks], required: [Text]) -> GoodRun {
  claim is_part_for(result, stored, sheets, required)

  good_runs.good_run(
    stored.number,
    stored.delivered.value,
    flags_of(stored.number, sheets),
    required,
  )
}

fn flags_of(run: Int, sheets: [StoredMarks]) -> Flags {
  claim every subsystem: Text { result.get(subsystem) == marks_in(sheets, run, subsystem) }

  var flags: Flags = Map()
  for sheet in sheets {
    if sheet.run_number == run { flags.put(sheet.subsystem, sheet.marks) }
  }

  flags
}
