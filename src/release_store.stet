// Where releases are kept. Each is one row, so it's saved whole, and the database refuses to change
// it.

import error
import json { Json }
import sql
import server/db { Tx }
import server/http { Staff }
import ./access
import ./good_runs { GoodRun, GoodRunList }
import ./luminosity { Luminosity }
import ./run { RunNumber }
import ./study { Scope }

// All of a release but its runs, which are only read when they're asked for.
pub data Release is sql.Row {
  id: Int,
  name: Text,
  subsystems: List<Text>,
  first_run: RunNumber,
  last_run: RunNumber,
  luminosity: Luminosity,
  publisher_id: Text,
  publisher_name: Text,
  published_at: Moment,
}

pub fn Release.scope(self) -> Scope {
  Scope { subsystems: @subsystems, first_run: @first_run, last_run: @last_run }
}

pub fn find(edit tx: Tx, name: Str) -> Release? {
  tx.one<Release>("select * from {access.releases()} where name = {name}")
}

// What the column `runs` holds.
data SavedRuns { runs: List<GoodRun> }
SavedRuns is Json { is_saved = true }

// A release that's ready to save. The largest take a while to write out, so that's done before the
// transaction begins.
pub type Draft { name: Text, scope: Scope, luminosity: Luminosity, runs: Text }

pub fn Draft.of(name: Str, scope: Scope, list: GoodRunList) -> Draft {
  Draft {
    name,
    scope,
    luminosity: list.luminosity,
    runs: json.encode(SavedRuns { runs: list.runs }),
  }
}

// A release with its runs still as text, so that they can be read without holding a connection.
pub type Loaded { pub release: Release, runs: Text }
Loaded is sql.Row

// Fails with 404 if there's no such release.
pub fn load(edit tx: Tx, name: Str) -> Loaded {
  error.found(tx.one<Loaded>("select * from {access.releases()} where name = {name}"))
}

pub fn Loaded.list(self) -> GoodRunList {
  saved = json.decode<SavedRuns>(@runs) catch _ { panic("a release's runs read back") }
  var list = GoodRunList.new()
  for good in take saved.runs { list.add(good) }
  list
}

// This doesn't look the name up first. That read would conflict with every other release that's
// being saved, and the library pauses the crews' writes for a transaction that keeps conflicting.
pub fn add(edit tx: Tx, publisher: Staff<Text>, draft: Draft) -> Release {
  Scope { subsystems, first_run, last_run } = draft.scope
  publisher_name = access.name_of(edit tx, publisher.id)
  tx.execute_one<Release>("""
    insert into {access.releases_for_staff(publisher)}
      (name, subsystems, first_run, last_run, luminosity, publisher_id, publisher_name, runs)
    values ({draft.name}, {subsystems}::text[], {first_run}, {last_run}, {draft.luminosity},
      {publisher.id}, {publisher_name}, {draft.runs})
    on conflict (name) do nothing
    returning id, name, subsystems, first_run, last_run, luminosity, publisher_id, publisher_name,
      published_at
    """)
    else fail taken()
}

pub fn taken() -> error.Error { error.conflict("A release has that name.", code: "taken") }
