// What crews have still to mark or sign, including in runs that they've never touched.

import json { Json }
import sql
import server/db { Page, Tx }
import server/http { SignedIn }
import server/owned
import server/verbs { Verbs }
import ./access
import ./flags
import ./intervals { Interval }
import ./run { RunNumber, Sheet, FlagsView }
import ./run_store
import ./study { Scope, Study, check_open_flags_query }
import ./turns { in_turn, list_limits }

pub fn add_routes(edit router: http.Router<Text>) {
  // A page may have to look through every run that a list would, and show as many intervals.
  router.with(list_limits, group => { group.read("GET /open-flags", list) })
}

data OpenSheet is sql.Row { run_number: Int, subsystem: Text, block_count: Size, sheet: Sheet }

// Each run and subsystem that has an unmarked or unsigned block. Counting a run's blocks is the
// slow part, and `offset 0` has Postgres do that once, and not for each subsystem. Names sort by
// their bytes, as they do in a list.
fn open_sheets(scope: Scope) -> sql.Rows<OpenSheet> {
  """
    select run.number as run_number, blocks.block_count, sheet.subsystem collate "C" as subsystem,
      sheet.revision, sheet.marks, sheet.signed
    from {run_store.runs()}
    cross join lateral (select json_array_length(run.delivered::json) as block_count offset 0) blocks
    cross join lateral (
      select subsystem.name as subsystem, coalesce(revision, 0) as revision,
        coalesce(marks, '') as marks, coalesce(signed, '') as signed
      from {access.subsystems()} left join {run_store.sheets()}
        on flag_sheet.run_number = run.number and flag_sheet.subsystem = subsystem.name
      where subsystem.name = any({scope.subsystems})
        and (marks is null or octet_length(marks) < blocks.block_count
          or strpos(marks, '-') between 1 and blocks.block_count or marks <> signed)
      offset 0) sheet
    where run.number between {scope.first_run} and {scope.last_run}
    """
}

pub fn has_any(edit tx: Tx, scope: Scope) -> Bool {
  tx.one<Int>("select 1 from {open_sheets(scope)} open_sheet limit 1") is not none
}

data Place is sql.Row { run_number: RunNumber, subsystem: Text }

// Returns `scope` without the runs that the pages up to `after` have finished. Postgres can't skip
// those in `open_sheets`, where the cursor's two columns come from different tables. Only the
// library can read a cursor, so this has it page through the last place that each run could fill.
fn rest_of(edit tx: Tx, scope: Scope, after: Text?) -> Scope {
  last_name = scope.subsystems.last() else panic("a scope has a subsystem")
  ends: sql.Rows<Place> = """
    select number as run_number, {last_name}::text collate "C" as subsystem from {run_store.runs()}
    where number between {scope.first_run} and {scope.last_run}
    """
  page = tx.page<Place>(ends, "run_number, subsystem", db.PageRequest { after, limit: 1 })
  Scope { ..scope, first_run: page.items.first()?.run_number else scope.last_run }
}

data OpenFlags is Json { run: Int, subsystem: Text, unmarked: List<Interval>, unsigned: FlagsView }

fn list(
  _: SignedIn<Text>,
  request: http.Request,
  study: Study,
  paging: owned.Wanted<100>,
) -> Page<OpenFlags> {
  check_open_flags_query(request)
  page = in_turn(() => db.snapshot(tx => {
    scope = study.scope(edit tx)
    wanted = paging.page()
    rows = open_sheets(rest_of(edit tx, scope, wanted.after))
    tx.page<OpenSheet>(rows, "run_number, subsystem", wanted)
  }))

  items = page.items.map(open => {
    shown = flags.view_of(open.sheet, open.block_count)
    OpenFlags {
      run: open.run_number,
      subsystem: open.subsystem,
      unmarked: shown.unmarked,
      unsigned: shown.unsigned,
    }
  })

  Page { items, next: page.next }
}
