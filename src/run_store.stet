// Where runs are kept. Every change to a run goes through `update`, which saves it as one unit.

import error
import json
import sql
import server/db { Tx }
import server/db_group
import server/http { Staff }
import server/row
import server/tables as sql_tables
import ./access { Shifter }
import ./luminosity { Delivered }
import ./marks { Marks }
import ./run { SentBySubsystem, Run, RunNumber, counts_change }

pub type Runs {}
Runs is sql_tables.Shared { name = "run" }

pub type Sheets {}
Sheets is sql_tables.Shared { name = "flag_sheet" }

pub type SignOffs {}
SignOffs is sql_tables.Shared { name = "sign_off" }

pub fn runs() -> sql.Rows<Runs> { Runs.rows().read_only() }
pub fn sheets() -> sql.Rows<Sheets> { Sheets.rows().read_only() }
pub fn sign_offs() -> sql.Rows<SignOffs> { SignOffs.rows().read_only() }

pub data StoredRun is sql.Row { number: Int, delivered: json.AsText<Delivered> }

// Fails with 404 if there's no such run.
pub fn delivered_in(edit tx: Tx, number: RunNumber) -> Delivered {
  error.found(tx.one<StoredRun>("select * from {runs()} where number = {number}")).delivered.value
}

fn run_tables(edit run: Run, edit tables: db_group.Tables) {
  tables.row("run (number)", edit run.blocks)
  tables.rows_by_text("flag_sheet (run_number, subsystem)", edit run.sheets)
}

pub fn record(edit tx: Tx, _: Staff<Text>, number: RunNumber, delivered: Delivered) {
  amend(edit tx, number, Set(), (run, _) => run.record(delivered))
}

pub fn revise(edit tx: Tx, shifter: Shifter, number: RunNumber, request: SentBySubsystem) {
  amend(edit tx, number, shifter.crews, (run, crews) => run.revise(crews, request))
}

// Makes any change to a run but a sign-off.
fn amend(
  edit tx: Tx,
  number: RunNumber,
  crews: Set<Text>,
  change: pure fn(edit Run, Set<Text>) fails error.Error,
) {
  update(edit tx, number, crews, (run, allowed) => keep_signed(edit run, allowed, change))
}

// These claims are proved for each `change` that the program passes to `amend`.
fn keep_signed(
  edit run: Run,
  crews: Set<Text>,
  change: pure fn(edit Run, Set<Text>) fails error.Error,
) {
  // What was signed is left alone.
  claim every subsystem: Text {
    if succeeds {
      run.sheet(subsystem).signed == (old run).sheet(subsystem).signed
    }
  }

  // So the sign-off records still give just the flags that count as signed.
  claim every subsystem: Text {
    every records: List<Marks> {
      if succeeds and (old run).sheet(subsystem).agrees_with(records) {
        run.sheet(subsystem).agrees_with(records)
      }
    }
  }

  change(edit run, crews)
}

// `marks` has the flags that were signed.
pub data SignOff is sql.Row {
  id: Int,
  run_number: Int,
  subsystem: Text,
  revision: Int,
  marks: Marks,
  signer_id: Text,
  signer_name: Text,
  signed_at: Moment,
}

// Sign-offs aren't part of a Run, since no change needs the earlier ones or may touch them.
pub fn sign_off(
  edit tx: Tx,
  signer: Shifter,
  number: RunNumber,
  subsystem: Text,
  revision: Int,
) -> SignOff {
  // Flags become signed together with one record, which has those flags and names the signer.
  claim if succeeds { update.calls.size == 1 and add_record.calls.size == 1 }
  claim if succeeds { add_record returned _ }
  claim before add_record(_, record) {
    record.run_number == number
      and record.subsystem == subsystem
      and record.revision == revision
      and record.signer_id == signer.id
      and record.signer_name == signer.name
      and any update<Marks>(_, updated, _, _) returned signed {
        updated == number and record.marks == signed
      }
  }

  // Those flags are the ones that `Run.sign_off` signed, for this subsystem and revision.
  claim before add_record(_, record) {
    any Run.sign_off(_, _, asked, given) returned signed {
      asked == subsystem and given == revision and record.marks == signed
    }
  }

  marks =
    update(edit tx, number, signer.crews, (run, crews) => run.sign_off(crews, subsystem, revision))
  add_record(edit tx, NewSignOff {
    run_number: number,
    subsystem,
    revision,
    marks,
    signer_id: signer.id,
    signer_name: signer.name,
  })
}

data NewSignOff {
  run_number: Int,
  subsystem: Text,
  revision: Int,
  marks: Marks,
  signer_id: Text,
  signer_name: Text,
}

fn add_record(edit tx: Tx, record: NewSignOff) -> SignOff {
  NewSignOff { run_number, subsystem, revision, marks, signer_id, signer_name } = record
  row.required(tx.execute_one<SignOff>("""
    insert into {SignOffs.rows()} (run_number, subsystem, revision, marks, signer_id, signer_name)
    values ({run_number}, {subsystem}, {revision}, {marks}, {signer_id}, {signer_name}) returning *
    """))
}

// Locks the run, calls `change` on it and saves the result. If `change` fails, nothing is saved.
// `crews` has the subsystems that the caller may act for.
fn update<T: Owned>(
  edit tx: Tx,
  number: RunNumber,
  crews: Set<Text>,
  change: pure fn(edit Run, Set<Text>) -> T fails error.Error,
) -> T {
  key = db_group.key(["{number}"])
  (outcome, _) = db_group.update(
    edit tx,
    key,
    Run {},
    run_tables,
    _ => true,
    run => { keep_rules(edit run, crews, change) },
  )

  outcome
}

// These claims are proved for each `change` that the program passes to `update`.
fn keep_rules<T: Owned>(
  edit run: Run,
  crews: Set<Text>,
  change: pure fn(edit Run, Set<Text>) -> T fails error.Error,
) -> T {
  // A run that's been recorded keeps at least one block.
  claim if succeeds and (old run).block_count() >= 1 { run.block_count() >= 1 }

  // No flag is left past a run's end, where it would be shown, or come back if the run grew again.
  claim if succeeds and (old run).flags_end_by((old run).block_count()) {
    run.flags_end_by(run.block_count())
  }

  // Only a subsystem's crew changes its sheet.
  claim every subsystem: Text {
    if succeeds and not crews.has(subsystem) {
      run.sheets.get(subsystem) == (old run).sheets.get(subsystem)
    }
  }

  // The revision goes up when a subsystem's flags are first set or change, and only then. So a
  // signer's revision stands for what they saw.
  claim every subsystem: Text {
    if succeeds {
      counts_change((old run).sheet(subsystem), run.sheet(subsystem))
    }
  }

  // That compares blocks, and this compares what's stored. A sheet is never removed, even if it's
  // empty, and its marks don't gain or lose blanks at their end while its revision stays.
  claim every subsystem, before in (old run).sheets {
    if succeeds {
      run.sheets.get(subsystem) is some(after)
        and (after.revision != before.revision or after.marks == before.marks)
    }
  }

  // A block that's been marked never goes back to unmarked.
  claim every subsystem: Text {
    every block: Int {
      if succeeds and run.mark(subsystem, block) == :unmarked {
        (old run).mark(subsystem, block) == :unmarked
      }
    }
  }

  change(edit run, crews)
}
