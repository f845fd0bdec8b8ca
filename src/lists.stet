// The routes that give analysts their good-run lists.

import error
import json { Json }
import sql { Row }
import server/db { Tx }
import server/http { SignedIn }
import server/verbs { Verbs }
import ./good_runs { Flags, GoodRun, GoodRunList }
import ./luminosity { Luminosity }
import ./marks { Marks }
import ./run { RunNumber }
import ./run_store { StoredRun }
import ./subsystems

pub fn add_routes(edit router: http.Router<Text>) {
  router.with(http.Options { time_limit: 60s }, group => { group.query("GET /good-runs", show) })
}

// The subsystems are one field, with commas, since a query's unknown fields are ignored. If each
// had its own, a misspelled one would silently widen the list.
data Study is http.Query {
  subsystems: Text,
  first_run: RunNumber? = none,
  last_run: RunNumber? = none,
}

data ListView is Json { subsystems: List<Text>, luminosity: Luminosity, runs: List<GoodRun> }

fn show(_: SignedIn<Text>, edit tx: Tx, study: Study) -> ListView {
  required = required_by(edit tx, study)
  list = build(edit tx, study, required)
  ListView { subsystems: required, luminosity: list.luminosity, runs: list.runs }
}

fn required_by(edit tx: Tx, study: Study) -> List<Text> {
  known = subsystems.names(edit tx)
  named = Set.of(study.subsystems.split(',').map(name => copy name))
  if not named.all(name => known.has(name)) {
    fail error.bad_request("Name one or more subsystems that exist.", code: "unknown_subsystem")
  }

  named.keys().sorted()
}

// Few enough that the largest runs can be worked out without holding up other requests.
const runs_per_batch = 16

// `tx` sees the database at one moment, so a list has all of a revision or none of it.
fn build(edit tx: Tx, study: Study, required: [Text]) -> GoodRunList {
  first = study.first_run else 1
  last = study.last_run else Int.max_value()
  if first > last {
    fail error.bad_request("first_run is after last_run.", code: "bad_range")
  }

  var list = GoodRunList.new(), after: Int = first - 1
  loop {
    batch = tx.all<StoredRun>("""
      select * from {run_store.runs()} where number > {after} and number <= {last}
      order by number limit {runs_per_batch}
      """)
    after = batch.last()?.number else return list

    flags = flags_by_run(edit tx, batch.map(stored => stored.number), required)
    for stored in batch {
      // If none of the subsystems has marked anything in a run, it has no good block.
      of_run = flags.get(stored.number) else continue
      list.add(good_runs.good_run(stored.number, stored.delivered.value, of_run, required))
    }
  }
}

data StoredMarks is Row { run_number: Int, subsystem: Text, marks: Marks }

fn flags_by_run(edit tx: Tx, numbers: [Int], required: [Text]) -> Map<Int, Flags> {
  sheets = tx.all<StoredMarks>("""
    select run_number, subsystem, marks from {run_store.sheets()}
    where run_number = any({numbers}) and subsystem = any({required})
    """)

  var flags = Map<Int, Flags>()
  for StoredMarks { run_number, subsystem, marks } in take sheets {
    flags.get_or_insert(run_number, Map()).put(subsystem, marks)
  }

  flags
}
