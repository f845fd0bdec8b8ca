// Works out a good-run list from the flags.

import error
import json { Json }
import ./intervals { Interval, are_sorted_and_apart, covers }
import ./luminosity { Delivered, Luminosity }
import ./marks { Marks }

// The flags of one run, by subsystem. A subsystem that has marked nothing needn't be there.
pub type Flags = Map<Text, Marks>

// Releases are saved as this record's JSON, so it always has to read what it once wrote.
pub data GoodRun is Json {
  run: Int,
  intervals: List<Interval>,
  interval_luminosities: List<Luminosity>,  // In the same order as `intervals`.
  luminosity: Luminosity,
}

spec fn has_marked_good(flags: Flags, subsystem: Text, block: Int) -> Bool {
  flags.get(subsystem) is some(marks)
    and 1 <= block <= marks.by_block.size
    and marks.by_block[block - 1] == :good
}

spec fn is_good(flags: Flags, required: [Text], block: Int) -> Bool {
  every subsystem in required { has_marked_good(flags, subsystem, block) }
}

// The luminosity of the run, and of each of its intervals, is the sum over the blocks in it.
pub spec fn adds_up(good: GoodRun, delivered: Delivered) -> Bool {
  good.luminosity.units
      == range_list(0, delivered.size)
        .sum(at => if covers(good.intervals, at + 1) { delivered[at].units } else { 0 })
    and good.interval_luminosities.size == good.intervals.size
    and every i, interval in good.intervals {
      1 <= interval.first <= interval.last <= delivered.size
        and good.interval_luminosities[i].units
          == delivered[interval.first - 1..interval.last].sum(amount => amount.units)
    }
}

// Returns one run's part of a list.
pub fn good_run(run: Int, delivered: Delivered, flags: Flags, required: [Text]) -> GoodRun {
  claim result.run == run
  claim every block: Int {
    covers(result.intervals, block)
      == (1 <= block <= delivered.size and is_good(flags, required, block))
  }

  claim are_sorted_and_apart(result.intervals)
  claim adds_up(result, delivered)

  // Nobody is given a block that one of their subsystems marked bad.
  claim every subsystem in required {
    if flags.get(subsystem) is some(marks) {
      every at, mark in marks.by_block { mark != :bad or not covers(result.intervals, at + 1) }
    }
  }

  is_included = good_for_all(delivered.size, flags, required)
  merged = intervals.merge(is_included)
  GoodRun {
    run,
    interval_luminosities: merged.map(
      interval => delivered[interval.first - 1..interval.last].sum()
    ),
    intervals: merged,
    luminosity: sum_included(delivered, is_included),
  }
}

fn good_for_all(block_count: Size, flags: Flags, required: [Text]) -> List<Bool> {
  claim result.size == block_count
  claim every at in 0..block_count { result[at] == is_good(flags, required, at + 1) }

  var is_included = List.filled(block_count, true)
  for subsystem in required {
    marks = flags.get(subsystem) else return List.filled(block_count, false)
    for at in 0..block_count {
      if marks.at(at + 1) != :good { is_included[at] = false }
    }
  }

  is_included
}

fn sum_included(delivered: Delivered, is_included: [Bool]) -> Luminosity {
  require is_included.size == delivered.size
  claim result.units == range_list(0, delivered.size)
    .sum(at => if is_included[at] { delivered[at].units } else { 0 })

  var total: Luminosity = 0
  for at, amount in delivered {
    if is_included[at] { total += amount }
  }

  total
}

// ## A list of many runs

// A list is built in memory, so it has a limit. Lowering that would shut off the largest releases.
const max_intervals = 500_000

// The runs that have any good block, and their total.
pub type GoodRunList {
  pub readonly runs: List<GoodRun> = [],
  pub readonly luminosity: Luminosity = 0,
  interval_count: Int = 0,
}
  claim @luminosity.units == @runs.sum(good => good.luminosity.units)
  claim @interval_count == @runs.sum(good => good.intervals.size)

  // No run is counted twice.
  claim every j in 0..@runs.size {
    every i in 0..j { @runs[i].run < @runs[j].run }
  }

pub fn GoodRunList.new() -> GoodRunList { GoodRunList {} }

// A run that isn't in the list has no blocks and no luminosity.
pub fn GoodRunList.part_for(self, run: Int) -> GoodRun {
  claim result.run == run
  claim every good in @runs {
    if good.run == run { result == good }
  }

  claim @runs.has(result)
    or (result.intervals.is_empty()
      and result.interval_luminosities.is_empty()
      and result.luminosity == 0)

  at = @runs.partition_point(good => good.run < run)
  if @runs.get(at) is some(good) and good.run == run { return good }
  GoodRun { run, intervals: [], interval_luminosities: [], luminosity: 0 }
}

// A list that would be too large is refused, and never cut short.
pub fn GoodRunList.add(edit self, take good: GoodRun) {
  require @runs.is_empty() or @runs[@runs.size - 1].run < good.run
  claim if succeeds {
    @runs == if (old good).intervals.is_empty() { old @runs } else { old @runs + [old good] }
  }

  claim fails
    == (not (old good).intervals.is_empty()
      and (old @runs.sum(part => part.intervals.size) + (old good).intervals.size > 500_000
        or not (Int.min_value()
          <= old @luminosity.units + (old good).luminosity.units
          <= Int.max_value())))

  if good.intervals.is_empty() { return }
  total = @luminosity.checked_add(good.luminosity) else fail too_large()
  if good.intervals.size > max_intervals - @interval_count { fail too_large() }

  @luminosity = total
  @interval_count += good.intervals.size
  @runs.push(good)
}

fn too_large() -> error.Error {
  error.new(422, "That list is too large. Ask for fewer runs at a time.", code: "too_large")
}
