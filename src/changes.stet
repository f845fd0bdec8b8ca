// How today's list differs from a release.

import json { Json }
import ./good_runs { GoodRun, GoodRunList }
import ./intervals { Interval, are_sorted_and_apart, covers }
import ./luminosity { Luminosity }
import ./marks { Marks }

pub data RunChange is Json {
  run: Int,
  was: Luminosity,
  now: Luminosity,
  gained: List<Interval>,
  lost: List<Interval>,
}

pub data Changes is Json { was: Luminosity, now: Luminosity, runs: List<RunChange> }

spec fn has_block(list: GoodRunList, run: Int, block: Int) -> Bool {
  any good in list.runs { good.run == run and covers(good.intervals, block) }
}

spec fn Changes.gains(self, run: Int, block: Int) -> Bool {
  any change in @runs { change.run == run and covers(change.gained, block) }
}

spec fn Changes.loses(self, run: Int, block: Int) -> Bool {
  any change in @runs { change.run == run and covers(change.lost, block) }
}

spec fn differ(was: GoodRun, now: GoodRun) -> Bool {
  was.intervals != now.intervals or was.interval_luminosities != now.interval_luminosities
}

// `only` has just the blocks that `these` have and `others` don't, merged.
spec fn is_only_in(only: [Interval], these: [Interval], others: [Interval]) -> Bool {
  are_sorted_and_apart(only) and every block: Int {
    covers(only, block) == (covers(these, block) and not covers(others, block))
  }
}

spec fn RunChange.compares(self, was: GoodRun, now: GoodRun) -> Bool {
  @run == was.run
    and @was == was.luminosity
    and @now == now.luminosity
    and is_only_in(@gained, now.intervals, was.intervals)
    and is_only_in(@lost, was.intervals, now.intervals)
}

pub fn between(was: GoodRunList, now: GoodRunList) -> Changes {
  claim result.was == was.luminosity and result.now == now.luminosity
  claim every change in result.runs {
    change.compares(was.part_for(change.run), now.part_for(change.run))
  }

  claim every run: Int {
    (any change in result.runs { change.run == run })
      == differ(was.part_for(run), now.part_for(run))
  }

  claim every j in 0..result.runs.size {
    every i in 0..j { result.runs[i].run < result.runs[j].run }
  }

  // Whoever brings a release up to date by its changes gets just the blocks of today's list.
  claim every run: Int {
    every block: Int {
      has_block(now, run, block)
        == ((has_block(was, run, block) and not result.loses(run, block))
          or result.gains(run, block))
    }
  }

  var runs = List<RunChange>()
  numbers = runs_in_either(was, now)
  for at, run in numbers {
    invariant every change in runs {
      every later in numbers[at..] { change.run < later }
    }

    invariant every done in numbers[..at] {
      if differ(was.part_for(done), now.part_for(done)) {
        any change in runs { change.run == done }
      }
    }

    if change_in(was.part_for(run), now.part_for(run)) is some(change) { runs.push(change) }
  }

  Changes { was: was.luminosity, now: now.luminosity, runs }
}

fn runs_in_either(was: GoodRunList, now: GoodRunList) -> List<Int> {
  claim every good in was.runs { result.has(good.run) }
  claim every good in now.runs { result.has(good.run) }
  claim every j in 0..result.size {
    every i in 0..j { result[i] < result[j] }
  }

  Set.of(was.runs.map(good => good.run) + now.runs.map(good => good.run)).keys().sorted()
}

// Two corrections can leave a run's total as it was, so each interval's luminosity is compared.
fn change_in(was: GoodRun, now: GoodRun) -> RunChange? {
  claim (result is not none) == differ(was, now)
  claim if result is some(change) { change.compares(was, now) }

  if was.intervals == now.intervals and was.interval_luminosities == now.interval_luminosities {
    return none
  }

  RunChange {
    run: was.run,
    was: was.luminosity,
    now: now.luminosity,
    gained: only_in(now.intervals, was.intervals),
    lost: only_in(was.intervals, now.intervals),
  }
}

fn only_in(these: [Interval], others: [Interval]) -> List<Interval> {
  claim is_only_in(result, these, others)

  var marks = Marks {}
  marks.set(these, :good)
  marks.set(others, :bad)
  marks.intervals_of(:good)
}
