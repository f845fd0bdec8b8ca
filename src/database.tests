// The rules that the database enforces, tried as another program would break them.

import error
import json
import sql
import server/scenarios
import server/test_db
import ./helpers { add_shifter, refusal, signed_in, stretches, with_server }
import ./main
import ./other_program
import ./rooms { ControlRoom, control_room }
import ./run { FlagsView }

with scenarios

// ## Sign-offs

test "the database refuses to change, delete or truncate a sign-off, whoever asks" {
  with_server(() => {
    ControlRoom { admin, ann, .. } = control_room()
    _ = ann.mark(7, "tracking", "good", [(1, 8)])
    signed = ann.sign_off(7, "tracking", 1)
    expect other_program.execute("update sign_off set signer_name = 'bo' where id = 0") == 0
    expect other_program.is_refused("update sign_off set signer_name = 'bo'")
    expect other_program.is_refused("delete from sign_off")
    expect other_program.is_refused("truncate sign_off")
    expect other_program.is_refused("truncate run cascade")

    expect admin.get("/runs/7/sign-offs").json_at("items.0") == signed.body
  })
}

// A sign-off of calo's flags in run 7, as another program might make it. `signed` is for the sheet.
data ByHand {
  signer_id: Text,
  signer_name: Text = "bo",
  revision: Int = 1,
  marks: Text = "gg",
  signed: Text = "gg",
  signed_at: Text = "2027-03-01",
}

fn ByHand.save(self) {
  other_program.transaction([
    "update flag_sheet set signed = {@signed} where subsystem = 'calo'",
    """
      insert into sign_off
        (run_number, subsystem, revision, marks, signer_id, signer_name, signed_at)
      values (7, 'calo', {@revision}, {@marks}, {@signer_id}, {@signer_name},
        {@signed_at}::text::timestamptz)
      """,
  ])
}

test "the database takes a sign-off only from that crew, and keeps it when the signer leaves" {
  with_server(() => {
    ControlRoom { admin, ann, bo } = control_room()
    _ = bo.mark(7, "calo", "good", [(1, 2)])
    expect ByHand { signer_id: ann.id, signer_name: "ann" }.save() fails error.Error { .. }
    expect ByHand { signer_id: bo.id, signer_name: "ann" }.save() fails error.Error { .. }
    expect admin.get("/runs/7/sign-offs").int_at("items.size") == 0

    ByHand { signer_id: bo.id }.save()
    expect admin.delete("/subsystems/calo/crew/{bo.id}").status() == 204
    expect admin.get("/runs/7/sign-offs").text_at("items.0.signed_by.id") == bo.id
  })
}

test "the database takes a sign-off only if it has just the flags that become signed" {
  with_server(() => {
    ControlRoom { admin, bo, .. } = control_room()
    _ = bo.mark(7, "calo", "good", [(1, 2)])
    _ = bo.sign_off(7, "calo", 1)
    _ = bo.mark(7, "calo", "bad", [(2, 2), (4, 4)])

    right = ByHand { signer_id: bo.id, revision: 2, marks: "-b-b", signed: "gb-b" }
    for wrong in [
      ByHand { ..right, marks: "-b--" },              // It leaves a flag out.
      ByHand { ..right, marks: "gb-b" },              // It takes over one that was signed.
      ByHand { ..right, marks: "-g-b" },              // It has another verdict.
      ByHand { ..right, revision: 3 },                // Nobody has seen that revision.
      ByHand { ..right, signed: "gg" },               // The flags stay unsigned.
      ByHand { ..right, marks: "-b", signed: "gb" },  // It signs only some of them.
    ] {
      expect wrong.save() fails error.Error { .. }
    }

    right.save()
    expect admin.get("/runs/7/sign-offs").int_at("items.size") == 2
  })
}

test "the database refuses a sign-off whose flags can't be read, and the crew can still sign" {
  with_server(() => {
    ControlRoom { admin, bo, .. } = control_room()
    _ = bo.mark(7, "calo", "good", [(1, 3)])
    unreadable = ByHand { signer_id: bo.id, marks: "___", signed: "ggg" }
    expect unreadable.save() fails error.Error { .. }
    expect admin.get("/runs/7/flags/calo").json_at("unsigned.good") == stretches([(1, 3)])

    signed = bo.sign_off(7, "calo", 1)
    expect signed.status() == 201
    expect admin.get("/runs/7/sign-offs").json_at("items") == "[{signed.body}]"
  })
}

table Letter | text: Str {
  good       | "g"
  bad        | "b"
  blank      | "-"
  capital    | "G"
  underscore | "_"
  percent    | "%"
  backslash  | "\\"
}

table When   | text: Str      | can_be_shown: Bool {
  today      | "2027-03-01"   | true
  last_day   | "9999-12-31"   | true
  far_future | "200000-01-01" | false
  endless    | "infinity"     | false
  beginless  | "-infinity"    | false
}

// Another program flags two blocks at a new revision, and signs them. Its record is the right one,
// but for any typos.
data Import { is_good: [Bool; 2], typos: [Letter?; 2], when: When? }

// Returns the flags of a sign-off that's shown, with a letter for each block.
fn letters_of(flags: FlagsView) -> Text {
  [1, 2]
    .map(block => {
      is_good = flags.good.any(stretch => stretch.first <= block <= stretch.last)
      is_bad = flags.bad.any(stretch => stretch.first <= block <= stretch.last)
      if is_good { "g" } else if is_bad { "b" } else { "-" }
    })
    .join("")
}

test "the database takes a sign-off exactly when it reads back as the flags that it signs" (
  imports: [Import; 12],
) {
  set_time_limit(5m)
  with_server(() => {
    ControlRoom { admin, bo, .. } = control_room()
    _ = bo.mark(7, "calo", "good", [(1, 2)])
    var signed = "--", records = List<Text>()
    for i, attempt in imports {
      revision = i + 2
      marks = attempt.is_good[..].map(is_good => if is_good { "g" } else { "b" }).join("")
      _ = other_program.execute("update flag_sheet set marks = {marks}, revision = {revision}")

      var right = "", record = ""
      for at in 0..2 {
        letter = if marks[at] == signed[at] { "-" } else { marks[at..at + 1] }
        right.add(letter)
        record.add(attempt.typos[at]?.text else letter)
      }

      when = attempt.when else :today
      by_hand = ByHand {
        signer_id: bo.id,
        revision,
        marks: record,
        signed: marks,
        signed_at: when.text,
      }

      if record == right and when.can_be_shown {
        by_hand.save()
        signed = marks
        records.push(right)
      } else {
        expect by_hand.save() fails error.Error { .. }
      }
    }

    shown = admin.get("/runs/7/sign-offs")
    expect records == List.filled_by(
      shown.int_at("items.size"),
      i => letters_of(json.decode<FlagsView>(shown.json_at("items.{i}.flags"))),
    )
  })
}

test "the database refuses a sign-off whose time can't be shown, or that signs nothing it names" {
  with_server(() => {
    bo = control_room().bo
    _ = bo.mark(7, "calo", "good", [(1, 2)])
    expect ByHand { signer_id: bo.id, signed_at: "infinity" }.save() fails error.Error { .. }
    expect bo.sign_off(7, "calo", 1).status() == 201

    // The flag that's changed back is signed already.
    for verdict in ["bad", "good"] { _ = bo.mark(7, "calo", verdict, [(2, 2)]) }
    for marks in ["gg", "-g"] {
      expect ByHand { signer_id: bo.id, revision: 3, marks }.save() fails error.Error { .. }
    }
  })
}

// ## Sheets

test "the database lets no flag become signed or unsigned without a record or a revision" {
  with_server(() => {
    bo = control_room().bo
    _ = bo.mark(7, "calo", "good", [(1, 2)])
    _ = bo.sign_off(7, "calo", 1)
    _ = bo.mark(7, "calo", "bad", [(2, 2)])
    expect other_program.is_refused("update flag_sheet set signed = marks")
    expect other_program.is_refused("update flag_sheet set signed = ''")
    expect other_program.is_refused("update flag_sheet set marks = 'bb'")
    expect other_program.is_refused("update flag_sheet set revision = 1")
    expect other_program.is_refused("insert into flag_sheet values (7, 'muon', 1, 'g', 'g')")

    expect other_program.execute("update flag_sheet set marks = 'bb', revision = 3") == 1
    expect other_program.execute("insert into flag_sheet values (7, 'muon', 1, 'g', '')") == 1
  })
}

test "an import that replaces a sheet can't have someone sign for flags that they didn't see" {
  with_server(() => {
    bo = control_room().bo
    _ = bo.mark(7, "calo", "bad", [(1, 2)])
    expect other_program.transaction([
      "delete from flag_sheet",
      "insert into flag_sheet values (7, 'calo', 1, 'gg', '')",
    ]) fails error.Error { .. }

    expect bo.sign_off(7, "calo", 1).json_at("flags.bad") == stretches([(1, 2)])
  })
}

test "an import's first flags can't be signed by someone who saw none" {
  with_server(() => {
    ControlRoom { admin, bo, .. } = control_room()
    expect other_program.is_refused("insert into flag_sheet values (7, 'calo', 0, 'ggg')")
    expect other_program.execute("insert into flag_sheet values (7, 'calo', 1, 'ggg')") == 1

    expect refusal(bo.sign_off(7, "calo", 0)) == "409 revised"
    expect bo.client.patch("/runs/7/flags", `{"flags":{"tracking":{}}}`).status() == 204
    expect admin.get("/runs/7/flags/tracking").int_at("revision") == 0
  })
}

// What another program might do to calo's sheet in run 7.
type SheetWrite = overwrite | raise_revision | delete | truncate | move_to_run | move_to_subsystem

fn SheetWrite.statement(self) -> sql.Statement {
  match self {
    :overwrite => """
      insert into flag_sheet values (7, 'calo', 1, 'gg', '')
      on conflict (run_number, subsystem) do update set marks = excluded.marks
      """
    :raise_revision => "update flag_sheet set revision = revision + 1"
    :delete => "delete from flag_sheet"
    :truncate => "truncate flag_sheet cascade"
    :move_to_run => "update flag_sheet set run_number = 8"
    :move_to_subsystem => "update flag_sheet set subsystem = 'muon'"
  }
}

test "whatever another program writes, a revision stands for the same flags" (
  writes: [SheetWrite; 3],
) {
  set_time_limit(5m)
  with_server(() => {
    ControlRoom { admin, bo, .. } = control_room()
    _ = admin.put("/runs/8", `{"blocks":[1,1]}`)
    _ = bo.mark(7, "calo", "bad", [(1, 2)])
    seen = admin.get("/runs/7/flags/calo")
    other_program.transaction(writes.map(write => write.statement())) catch _ {}

    shown = admin.get("/runs/7/flags/calo")
    expect shown.body == seen.body or shown.int_at("revision") > seen.int_at("revision")
  })
}

type SmallRevision = Int where -1 <= it <= 1

table Stored | marks: Str | has_flags: Bool {
  empty      | ""         | false
  blanks     | "--"       | false
  good       | "gg"       | true
  late_bad   | "-b"       | true
}

data Upsert { revision: SmallRevision, stored: Stored }

fn Upsert.statement(self, run: Int) -> sql.Statement {
  """
    insert into flag_sheet values ({run}, 'calo', {@revision}, {@stored.marks})
    on conflict (run_number, subsystem)
    do update set revision = excluded.revision, marks = excluded.marks
    """
}

// Each run starts with no flags, and gets two writes, in one transaction or in one each.
test "whatever another program writes, first flags raise the revision" (
  runs: [([Upsert; 2], Bool); 8],
) {
  set_time_limit(5m)
  with_server(() => {
    admin = control_room().admin
    for i, (writes, are_together) in runs {
      run = 10 + i
      expect admin.put("/runs/{run}", `{"blocks":[1,1]}`).status() == 204
      for together in writes[..].chunks(if are_together { 2 } else { 1 }) {
        other_program.transaction(together.map(write => write.statement(run))) catch _ {}

        shown = admin.get("/runs/{run}/flags/calo")
        has_flags = shown.json_at("unmarked") != stretches([(1, 2)])
        expect shown.int_at("revision") >= if has_flags { 1 } else { 0 }
      }

      // A first write that keeps the rule is taken.
      if not are_together and writes[0].revision == 1 and writes[0].stored.has_flags {
        expect admin.get("/runs/{run}/flags/calo").json_at("unmarked") != stretches([(1, 2)])
      }
    }
  })
}

// ## Starting on what an earlier version's database let another program store

// The steps of the version that brought releases, which took the rows that these tests store.
fn steps_through_releases() -> List<db.Step> {
  last = Migrations.steps.find_where(step => step.statement() == create_release.statement())
    else panic("that's one of the steps")
  Migrations.steps[..last + 1]
}

fn with_upgrade(rows: Sql, scene: fn()) {
  test_db.run(
    main.main,
    steps_through_releases(),
    settings: ["ADMIN_NAME=admin", "ADMIN_PASSWORD=admin's password"],
    inserts: [
      "insert into subsystem values ('calo'); insert into run values (53, '[1,2,4]')",
      rows,
    ],
    scene,
  )
}

// As a pattern `\g%` matches `gbb`, so it has a g in the place of a block that was signed as bad.
const unreadable_sign_off: Sql = """
  insert into st_member (id, name, login_name, stamp) values ('di', 'di', 'di', '');
  insert into crew_member values ('calo', 'di');
  insert into flag_sheet values (53, 'calo', 1, 'gbb');
  with signing as (update flag_sheet set signed = marks)
  insert into sign_off (run_number, subsystem, revision, marks, signer_id, signer_name)
  values (53, 'calo', 1, '\\g%', 'di', 'di')
  """

test "the server starts beside an unreadable sign-off, and that run can still be signed" {
  with_upgrade(unreadable_sign_off, () => {
    ann = add_shifter(signed_in("admin"), "ann", ["calo"])
    expect ann.mark(53, "calo", "good", [(2, 2)], revision: 1).status() == 204
    expect ann.sign_off(53, "calo", 2).json_at("flags.good") == stretches([(2, 2)])
  })
}

test "the server starts beside flags at revision 0, and they can still be signed and revised" {
  with_upgrade("insert into flag_sheet values (53, 'calo', 0, 'ggg')", () => {
    ann = add_shifter(signed_in("admin"), "ann", ["calo"])
    expect ann.sign_off(53, "calo", 0).json_at("flags.good") == stretches([(1, 3)])
    expect ann.mark(53, "calo", "bad", [(2, 2)], revision: 0).status() == 204
    expect ann.client.get("/runs/53/flags/calo").int_at("revision") == 1
  })
}
