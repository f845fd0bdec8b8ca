// Where runs are kept. Every change to a run goes through `update`, which saves it as one unit.

import error
import json
import sql
import server/db { Tx }
import server/db_group
import server/tables as sql_tables
import ./luminosity { Delivered }
import ./run { Run, RunNumber }

pub type Runs {}
Runs is sql_tables.Shared { name = "run" }

pub fn runs() -> sql.Rows<Runs> { Runs.rows().read_only() }

pub data StoredRun is sql.Row { number: Int, delivered: json.AsText<Delivered> }

// Fails with 404 if there's no such run.
pub fn delivered_in(edit tx: Tx, number: RunNumber) -> Delivered {
  error.found(tx.one<StoredRun>("select * from {runs()} where number = {number}")).delivered.value
}

fn run_tables(edit run: Run, edit tables: db_group.Tables) {
  tables.row("run (number)", edit run.blocks)
}

// Locks the run, calls `change` on it and saves the result. If `change` fails, nothing is saved.
pub fn update<T: Owned>(
  edit tx: Tx,
  number: RunNumber,
  change: pure fn(edit Run) -> T fails error.Error,
) -> T {
  key = db_group.key(["{number}"])
  db_group.update(
    edit tx,
    key,
    Run {},
    run_tables,
    _ => true,
    run => keep_rules(edit run, change),
  ).0
}

// These claims are proved for each `change` that the program passes to `update`.
fn keep_rules<T: Owned>(edit run: Run, change: pure fn(edit Run) -> T fails error.Error) -> T {
  // A run never loses a block.
  claim if succeeds { run.block_count() >= (old run).block_count() }

  change(edit run)
}
