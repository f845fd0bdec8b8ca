// One run, as it's changed: a plain value, which run_store.stet locks, loads and saves.

import error
import json { Json }
import sql { Row }
import ./intervals { Interval, covers }
import ./luminosity { Delivered }
import ./marks { Mark, Marks }

pub type RunNumber = Int where it >= 1

pub data Blocks is Row { delivered: json.AsText<Delivered> }

// One subsystem's flags. `revision` counts the changes to `marks`, and `signed` is what they were
// at the last sign-off.
pub data Sheet is Row { revision: Int = 0, marks: Marks = Marks {}, signed: Marks = Marks {} }

// `blocks` is none until the run has been recorded, and a subsystem has no sheet until it has
// flags.
pub data Run { blocks: Blocks? = none, sheets: Map<Text, Sheet> = Map() }

pub spec fn Run.mark(self, subsystem: Text, block: Int) -> Mark {
  if @sheets.get(subsystem) is some(sheet) { sheet.marks.at(block) } else { :unmarked }
}

// A subsystem that has no sheet yet is shown as having an empty one.
pub spec fn Run.sheet(self, subsystem: Text) -> Sheet { @sheets.get(subsystem) else Sheet {} }

// The revision goes up by one if any flag has changed, and otherwise stays as it was.
pub spec fn counts_change(before: Sheet, after: Sheet) -> Bool {
  if every block: Int { after.marks.at(block) == before.marks.at(block) } {
    after.revision == before.revision
  } else {
    after.revision == before.revision + 1
  }
}

pub fn Run.block_count(self) -> Size {
  claim result == if @blocks is some(blocks) { blocks.delivered.value.size } else { 0 }

  @blocks?.delivered.value.size else 0
}

// No subsystem has flagged a block after `last`.
pub spec fn Run.flags_end_by(self, last: Int) -> Bool {
  every subsystem: Text {
    every block: Int { block <= last or @mark(subsystem, block) == :unmarked }
  }
}

// Returns the last block that any subsystem has flagged, or 0 if none has.
fn Run.last_flagged(self) -> Size {
  claim @flags_end_by(result)
  claim result == 0 or any subsystem, _ in @sheets { @mark(subsystem, result) != :unmarked }

  var latest: Size = 0
  for _, sheet in @sheets { latest = max(latest, sheet.marks.last_marked()) }
  latest
}

// Records the run, adds or drops blocks at its end, or corrects their luminosity. A block that has
// a flag stays, since that flag is its crew's and a sign-off may name it.
pub fn Run.record(edit self, delivered: Delivered) {
  claim succeeds
    == (delivered.size >= (old self).block_count() or (old self).flags_end_by(delivered.size))
  claim if succeeds {
    @blocks is some(blocks) and blocks.delivered.value == delivered
  }

  claim if fails { identical(self, old self) }
  claim identical(@sheets, old @sheets)

  if delivered.size < @block_count() and delivered.size < @last_flagged() {
    fail error.conflict(
      "The run can't end before block {@last_flagged()}, since a crew has flagged it.",
      code: "fewer_blocks",
    )
  }

  @blocks = Blocks { delivered: json.AsText(delivered) }
}

// ## Showing flags

pub data FlagsView is Json { good: List<Interval> = [], bad: List<Interval> = [] }

// `good` and `bad` have just the blocks with those marks.
pub spec fn FlagsView.shows(self, marks: Marks) -> Bool {
  every block: Int {
    covers(@good, block) == (marks.at(block) == :good)
      and covers(@bad, block) == (marks.at(block) == :bad)
  }
}

pub fn FlagsView.of(marks: Marks) -> FlagsView {
  claim result.shows(marks)

  FlagsView { good: marks.intervals_of(:good), bad: marks.intervals_of(:bad) }
}

// ## Revising flags

// Flags as a crew sends them for its subsystem. A block that's in both lists is bad. `revision` is
// the one that the sheet had when they looked at it, if they give it.
pub data SentFlags { revision: Int? = none, good: List<Interval> = [], bad: List<Interval> = [] }

// A null is refused, or a terminal that had lost its revision would overwrite flags unawares.
pub SentFlags is Json { null_is_none = false }

pub type SentBySubsystem = Map<Text, SentFlags>

spec fn SentFlags.applied_to(self, before: Mark, block: Int) -> Mark {
  if covers(@bad, block) { :bad } else if covers(@good, block) { :good } else { before }
}

spec fn are_within(stretches: [Interval], block_count: Int) -> Bool {
  every stretch in stretches { 1 <= stretch.first <= stretch.last <= block_count }
}

fn check_within(stretches: [Interval], block_count: Size) {
  claim succeeds == are_within(stretches, block_count)

  for stretch in stretches {
    if not (1 <= stretch.first <= stretch.last <= block_count) {
      fail error.bad_request(
        "Blocks {stretch.first} to {stretch.last} aren't an interval within 1 to {block_count}.",
        code: "bad_interval",
      )
    }
  }
}

fn check_on_crew(crews: Set<Text>, subsystem: Text) {
  if not crews.has(subsystem) {
    fail error.forbidden("You aren't on that subsystem's crew.", code: "not_on_crew")
  }
}

fn check_revision(given: Int, current: Int) {
  if given != current {
    fail error.conflict("The flags have changed. Look at them again.", code: "revised")
  }
}

fn Run.check_up_to_date(self, request: SentBySubsystem) {
  claim succeeds == every subsystem, sent in request {
    sent.revision is none or sent.revision == @sheet(subsystem).revision
  }

  for subsystem, sent in request {
    if sent.revision is some(revision) {
      check_revision(revision, @sheets.get(subsystem)?.revision else 0)
    }
  }
}

fn Sheet.revise(edit self, sent: SentFlags) {
  require every stretch in sent.good { 1 <= stretch.first <= stretch.last }
  require every stretch in sent.bad { 1 <= stretch.first <= stretch.last }
  claim every block: Int {
    @marks.at(block) == sent.applied_to((old @marks).at(block), block)
  }

  claim counts_change(old self, self)

  var marks = copy @marks
  marks.set(sent.good, :good)
  marks.set(sent.bad, :bad)
  if marks != @marks {
    @marks = marks
    @revision += 1
  }
}

// Applies all of `request`, or none of it, for someone who is on the crews of these subsystems.
pub fn Run.revise(edit self, crews: Set<Text>, request: SentBySubsystem) {
  claim succeeds
    == ((old @blocks) is not none and every subsystem, sent in request {
      crews.has(subsystem)
        and are_within(sent.good, (old self).block_count())
        and are_within(sent.bad, (old self).block_count())
        and (sent.revision is none or sent.revision == (old self).sheet(subsystem).revision)
    })

  // Someone who says what they saw never overwrites a change that was made since.
  claim every subsystem, sent in request {
    if sent.revision is some(revision) and revision < (old self).sheet(subsystem).revision {
      @sheets.get(subsystem) == (old @sheets).get(subsystem)
    }
  }

  claim if fails { identical(self, old self) }
  claim @blocks == old @blocks
  claim every subsystem: Text {
    request.has(subsystem) or @sheets.get(subsystem) == (old @sheets).get(subsystem)
  }

  claim if succeeds {
    every subsystem, sent in request {
      every block: Int {
        @mark(subsystem, block) == sent.applied_to((old self).mark(subsystem, block), block)
      }
    }
  }

  claim every subsystem: Text {
    counts_change((old self).sheet(subsystem), @sheet(subsystem))
  }

  if @blocks is none { fail error.not_found() }
  for subsystem, sent in request {
    check_on_crew(crews, subsystem)
    check_within(sent.good, @block_count())
    check_within(sent.bad, @block_count())
  }

  // Any subsystem's other refusal comes first, since looking again wouldn't mend it.
  @check_up_to_date(request)

  for subsystem, sent in request {
    invariant every name: Text {
      (request.has(name) and not _rest.has(name)) or @sheets.get(name) == (old @sheets).get(name)
    }

    invariant every name, done in request {
      _rest.has(name) or every block: Int {
        @mark(name, block) == done.applied_to((old self).mark(name, block), block)
      }
    }

    invariant every name: Text { counts_change((old self).sheet(name), @sheet(name)) }

    @sheets.get_or_insert(subsystem, Sheet {}).revise(sent)
  }
}

// ## Signing flags off

// What a subsystem's sign-off records, oldest first, say of a block: the last that names it wins.
pub spec fn latest_signed(records: [Marks], block: Int) -> Mark {
  newest = records.last() else return :unmarked
  if newest.at(block) != :unmarked { return newest.at(block) }
  latest_signed(records[..records.size - 1], block)
}

// The sheet counts as signed just what these records say, and has a flag for each of those blocks.
pub spec fn Sheet.agrees_with(self, records: [Marks]) -> Bool {
  every block: Int {
    @signed.at(block) == latest_signed(records, block)
      and (@signed.at(block) == :unmarked or @marks.at(block) != :unmarked)
  }
}

// That's true from the start. `Run.sign_off` and run_store's `keep_signed` claim that it stays so.
pub proof fn nothing_starts_signed() { claim Sheet {}.agrees_with([]) }

// Returns the flags that differ from what was last signed, with the other blocks unmarked.
pub fn Sheet.unsigned(self) -> Marks {
  claim every block: Int {
    result.at(block)
      == if @marks.at(block) == @signed.at(block) { :unmarked } else { @marks.at(block) }
  }

  Marks {
    by_block: List.filled_by(@marks.by_block.size, at => {
      mark = @marks.by_block[at]
      if mark == @signed.at(at + 1) { :unmarked } else { mark }
    }),
  }
}

// Signs off a subsystem's unsigned flags, and returns them. `revision` is the one that the signer
// looked at, so that nobody signs for a flag that was changed behind their back.
pub fn Run.sign_off(edit self, crews: Set<Text>, subsystem: Text, revision: Int) -> Marks {
  claim succeeds
    == (crews.has(subsystem)
      and (old @blocks) is not none
      and (old @sheets).get(subsystem) is some(sheet)
      and sheet.revision == revision
      and sheet.marks != sheet.signed)
  claim if succeeds and (old @sheets).get(subsystem) is some(sheet) {
    result == sheet.unsigned() and @sheets.get(subsystem) == Sheet { ..sheet, signed: sheet.marks }
  }

  claim every other: Text {
    other == subsystem or @sheets.get(other) == (old @sheets).get(other)
  }

  claim @blocks == old @blocks
  claim every records: List<Marks> {
    if succeeds and (old self).sheet(subsystem).agrees_with(records) {
      @sheet(subsystem).agrees_with(records + [result])
    }
  }

  if @blocks is none { fail error.not_found() }
  check_on_crew(crews, subsystem)
  edit sheet = @sheets.get(subsystem) else fail nothing_to_sign()
  check_revision(revision, sheet.revision)
  if sheet.marks == sheet.signed { fail nothing_to_sign() }
  newly_signed = sheet.unsigned()
  sheet.signed = sheet.marks
  newly_signed
}

fn nothing_to_sign() -> error.Error {
  error.conflict("There are no unsigned flags.", code: "nothing_to_sign")
}
