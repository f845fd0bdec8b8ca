// How today's list differs from a release.

import json { Json }
import ./good_runs { GoodRun, GoodRunList }
import ./intervals { Interval }
import ./luminosity { Luminosity }
import ./marks { Marks }

pub data RunChange is Json {
  run: Int,
  was: Luminosity,
  now: Luminosity,
  gained: List<Interval>,
  lost: List<Interval>,
}

pub data Changes is Json { was: Luminosity, now: Luminosity, runs: List<RunChange> }

pub fn between(was: GoodRunList, now: GoodRunList) -> Changes {
  var runs = List<RunChange>()
  for run in runs_in_either(was, now) {
    if change_in(was.part_for(run), now.part_for(run)) is some(change) { runs.push(change) }
  }

  Changes { was: was.luminosity, now: now.luminosity, runs }
}

fn runs_in_either(was: GoodRunList, now: GoodRunList) -> List<Int> {
  Set.of(was.runs.map(good => good.run) + now.runs.map(good => good.run)).keys().sorted()
}

// Two corrections can leave a run's total as it was, so each interval's luminosity is compared.
fn change_in(was: GoodRun, now: GoodRun) -> RunChange? {
  if was.intervals == now.intervals and was.interval_luminosities == now.interval_luminosities {
    return none
  }

  RunChange {
    run: was.run,
    was: was.luminosity,
    now: now.luminosity,
    gained: only_in(now.intervals, was.intervals),
    lost: only_in(was.intervals, now.intervals),
  }
}

// Returns the blocks that `these` have and `others` don't.
fn only_in(these: [Interval], others: [Interval]) -> List<Interval> {
  var marks = Marks {}
  marks.set(these, :good)
  marks.set(others, :bad)
  marks.intervals_of(:good)
}
