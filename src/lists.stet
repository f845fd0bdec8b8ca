// The routes that give analysts their good-run lists.

import csv
import error
import json { Json }
import server/db { Tx }
import server/http { SignedIn }
import server/sheets
import server/slots
import server/verbs { Verbs }
import ./batch { Batch, StoredMarks }
import ./good_runs { GoodRun, GoodRunList }
import ./luminosity { Luminosity }
import ./run { RunNumber }
import ./run_store { StoredRun }
import ./subsystems

pub fn add_routes(edit router: http.Router<Text>) {
  // Writing out the largest list takes nearly all of the usual 250 ms, even on a fast machine.
  router.with(http.Options { time_limit: 60s, cpu: 2s }, group => {
    group.read("GET /good-runs", show)
    group.read("GET /good-runs.csv", download)
  })
}

// The subsystems are one field, with commas, since a query's unknown fields are ignored. If each
// had its own, a misspelled one would silently widen the list.
data Study is http.Query {
  subsystems: Text,
  first_run: RunNumber? = none,
  last_run: RunNumber? = none,
}

data IntervalView is Json { first: Int, last: Int, luminosity: Luminosity }
data RunView is Json { run: Int, luminosity: Luminosity, intervals: List<IntervalView> }
data ListView is Json { subsystems: List<Text>, luminosity: Luminosity, runs: List<RunView> }

fn view_of(good: GoodRun) -> RunView {
  intervals = List.filled_by(good.intervals.size, i => IntervalView {
    first: good.intervals[i].first,
    last: good.intervals[i].last,
    luminosity: good.interval_luminosities[i],
  })

  RunView { run: good.run, luminosity: good.luminosity, intervals }
}

fn show(_: SignedIn<Text>, study: Study) -> ListView {
  (required, list) = build_in_turn(study)
  ListView { subsystems: required, luminosity: list.luminosity, runs: list.runs.map(view_of) }
}

// There's no row for the total, so a job can take every row as an interval.
fn download(_: SignedIn<Text>, study: Study) -> http.Response {
  (_, list) = build_in_turn(study)
  var sheet = csv.Writer.for_programs(',')
  sheet.write_row(["run", "first_block", "last_block", "luminosity"])
  for good in list.runs {
    for IntervalView { first, last, luminosity } in view_of(good).intervals {
      sheet.write_row(["{good.run}", "{first}", "{last}", luminosity.text()])
    }
  }

  sheets.download("good-runs.csv", sheet)
}

// A list holds a database connection while it's built. So only a few are built at once, or a batch
// of analysis jobs would keep the crews waiting.
const max_lists_at_once = 4

// Returns the subsystems that the study requires, and its list.
fn build_in_turn(study: Study) -> (List<Text>, GoodRunList) {
  slots.run_when_free("lists", () => max_lists_at_once, 30s, () => db.snapshot(tx => {
    required = required_by(edit tx, study)
    list = build(edit tx, study, required)
    (required, list)
  })) else fail error.new(429, "Too many lists are being built. Try again soon.", code: "busy")
}

fn required_by(edit tx: Tx, study: Study) -> List<Text> {
  known = subsystems.names(edit tx)
  named = Set.of(study.subsystems.split(',').map(name => copy name))
  if not named.all(name => known.has(name)) {
    fail error.bad_request("Name one or more subsystems that exist.", code: "unknown_subsystem")
  }

  named.keys().sorted()
}

// Few enough that the largest runs can be worked out without holding up other requests.
const runs_per_batch = 16

// `tx` sees the database at one moment, so a list has all of a revision or none of it.
fn build(edit tx: Tx, study: Study, required: [Text]) -> GoodRunList {
  // Each part of the list is right for a run that was read.
  claim if succeeds {
    every good in result.runs {
      any read_batch returned batch { batch.gives(good, required) }
    }
  }

  // Each run that was read is in the list, unless it has no good block.
  claim if succeeds {
    every read_batch returned batch { batch.is_in(result.runs, required) }
  }

  // It reads on until no run is left, so a list is never cut short.
  claim if succeeds { last read_batch returned batch and batch.runs.is_empty() }

  first = study.first_run else 1
  last = study.last_run else Int.max_value()
  if first > last {
    fail error.bad_request("first_run is after last_run.", code: "bad_range")
  }

  var list = GoodRunList.new(), after: Int = first - 1
  loop {
    invariant every good in list.runs {
      any read_batch returned batch { batch.gives(good, required) }
    }

    invariant every read_batch returned batch { batch.is_in(list.runs, required) }

    batch = read_batch(edit tx, after, last, required)
    after = batch.runs.last()?.number else return list
    batch.add_to(edit list, required)
  }
}

// Returns the next runs after the one numbered `after`, up to `last`.
fn read_batch(edit tx: Tx, after: Int, last: Int, required: [Text]) -> Batch {
  runs = tx.all<StoredRun>("""
    select * from {run_store.runs()} where number > {after} and number <= {last}
    order by number limit {runs_per_batch}
    """)
  if runs.is_empty() { return Batch { runs, sheets: [] } }

  numbers = runs.map(stored => stored.number)
  found = tx.all<StoredMarks>("""
    select run_number, subsystem, marks from {run_store.sheets()}
    where run_number = any({numbers}) and subsystem = any({required})
    """)

  Batch { runs, sheets: found }
}
