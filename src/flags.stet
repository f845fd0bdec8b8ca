// The routes that show and revise a run's flags.

import json { Json }
import server/db { Tx }
import server/http { SignedIn }
import server/verbs { Verbs }
import ./access { Shifter }
import ./intervals { Interval, covers }
import ./run { SentBySubsystem, RunNumber, Sheet, FlagsView }
import ./run_store
import ./subsystems

pub fn add_routes(edit router: http.Router<Text>) {
  router.query("GET /runs/:number/flags/:subsystem", show)
  router.with(http.Options { max_body: 1 << 20 }, group => {
    group.change("PATCH /runs/:number/flags", revise)
  })
}

pub data SheetView is Json {
  revision: Int,
  good: List<Interval>,
  bad: List<Interval>,
  unmarked: List<Interval>,
  unsigned: FlagsView,
}

fn show(
  _: SignedIn<Text>,
  edit tx: Tx,
  number: RunNumber,
  subsystem: subsystems.Name,
) -> SheetView {
  subsystems.check_exists(edit tx, subsystem)
  block_count = run_store.delivered_in(edit tx, number).size
  sheet = tx.one<Sheet>(
    "select * from {run_store.sheets()} where run_number = {number} and subsystem = {subsystem}"
  ) else Sheet {}

  view_of(sheet, block_count)
}

pub fn view_of(sheet: Sheet, block_count: Size) -> SheetView {
  // A signer is shown the flags that this revision stands for, and those that they would sign.
  claim result.revision == sheet.revision
  claim FlagsView { good: result.good, bad: result.bad }.shows(sheet.marks)
  claim result.unsigned.shows(sheet.unsigned())
  claim every block: Int {
    covers(result.unmarked, block)
      == (1 <= block <= block_count and sheet.marks.at(block) == :unmarked)
  }

  is_unmarked = List.filled_by(block_count, at => sheet.marks.at(at + 1) == :unmarked)
  SheetView {
    revision: sheet.revision,
    good: sheet.marks.intervals_of(:good),
    bad: sheet.marks.intervals_of(:bad),
    unmarked: intervals.merge(is_unmarked),
    unsigned: FlagsView.of(sheet.unsigned()),
  }
}

data FlagsRequest is Json { flags: SentBySubsystem }

fn revise(shifter: Shifter, edit tx: Tx, number: RunNumber, request: FlagsRequest) {
  run_store.revise(edit tx, shifter, number, request.flags)
}
