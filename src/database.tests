// Starting on what an earlier version's database let another program store.

import sql
import server/scenarios
import server/test_db
import ./helpers { add_shifter, signed_in, stretches }
import ./main

with scenarios

// The steps of the version that brought releases, which took the rows that these tests store.
fn steps_through_releases() -> List<db.Step> {
  last = Migrations.steps.find_where(step => step.statement() == create_release.statement())
    else panic("that's one of the steps")
  Migrations.steps[..last + 1]
}

fn with_upgrade(rows: Sql, scene: fn()) {
  test_db.run(
    main.main,
    steps_through_releases(),
    settings: ["ADMIN_NAME=admin", "ADMIN_PASSWORD=admin's password"],
    inserts: [
      "insert into subsystem values ('calo'); insert into run values (53, '[1,2,4]')",
      rows,
    ],
    scene,
  )
}

// As a pattern `\g%` matches `gbb`, so it has a g in the place of a block that was signed as bad.
const unreadable_sign_off: Sql = """
  insert into st_member (id, name, login_name, stamp) values ('di', 'di', 'di', '');
  insert into crew_member values ('calo', 'di');
  insert into flag_sheet values (53, 'calo', 1, 'gbb');
  with signing as (update flag_sheet set signed = marks)
  insert into sign_off (run_number, subsystem, revision, marks, signer_id, signer_name)
  values (53, 'calo', 1, '\\g%', 'di', 'di')
  """

test "the server starts beside an unreadable sign-off, and that run can still be signed" {
  with_upgrade(unreadable_sign_off, () => {
    ann = add_shifter(signed_in("admin"), "ann", ["calo"])
    expect ann.mark(53, "calo", "good", [(2, 2)], revision: 1).status() == 204
    expect ann.sign_off(53, "calo", 2).json_at("flags.good") == stretches([(2, 2)])
  })
}

test "the server starts beside flags at revision 0, and they can still be signed and revised" {
  with_upgrade("insert into flag_sheet values (53, 'calo', 0, 'ggg')", () => {
    ann = add_shifter(signed_in("admin"), "ann", ["calo"])
    expect ann.sign_off(53, "calo", 0).json_at("flags.good") == stretches([(1, 3)])
    expect ann.mark(53, "calo", "bad", [(2, 2)], revision: 0).status() == 204
    expect ann.client.get("/runs/53/flags/calo").int_at("revision") == 1
  })
}
