// Tests of the whole server, across its routes.

import json
import server/access_test { Customer }
import server/scenarios
import server/test_db
import ./helpers { add_member, add_shifter, add_subsystem, publish, signed_in, with_server }
import ./rooms { ControlRoom, control_room }

with scenarios

fn set_up_crew(name: Str) -> Customer {
  admin = signed_in("admin")
  subsystem = name.lower_ascii()
  other = "{subsystem}-other"
  for each_name in [subsystem, other] { _ = add_subsystem(admin, each_name) }
  (shifter, analyst) = (add_shifter(admin, name, [subsystem]), add_member(admin, "{name}-analyst"))
  colleague = add_shifter(admin, "{name}-colleague", [subsystem, other])
  for number in [7, 8] {
    _ = admin.put("/runs/{number}", `{"blocks":[1,2,4]}`)
    _ = colleague.mark(number, other, "good", [(1, 2)])
    _ = shifter.mark(number, subsystem, "good", [(1, 2)])
    _ = shifter.sign_off(number, subsystem, 1)
    _ = shifter.mark(number, subsystem, "bad", [(3, 3)])
  }

  both = json.object().object(subsystem, json.object()).object(other, json.object())
  _ = colleague.client.patch("/runs/7/flags", json.object().object("flags", both).finish())
  for path in ["/runs", "/subsystems/{subsystem}/unsigned"] {
    _ = analyst.client.get("{path}?after={analyst.client.get("{path}?limit=1").text_at("next")}")
  }

  for path in ["/good-runs", "/good-runs.csv"] {
    _ = analyst.client.get("{path}?subsystems={subsystem}")
  }

  open = "/open-flags?subsystems={subsystem}"
  _ = analyst.client.get("{open}&after={analyst.client.get("{open}&limit=1").text_at("next")}")

  _ = admin.put("/runs/9", `{"blocks":[1]}`)
  _ = shifter.mark(9, subsystem, "good", [(1, 1)])
  _ = shifter.sign_off(9, subsystem, 1)
  for release in [subsystem, other] { _ = publish(admin, release, [subsystem], 9, 9) }
  _ = analyst.client.get(
    "/releases?after={analyst.client.get("/releases?limit=1").text_at("next")}"
  )

  change = json.object()
    .put("old_password", "{name}-colleague's password")
    .put("password", "something fresh")
  renewed = colleague.client.with_login(colleague.client.post("/password", change.finish()))

  Customer {
    people: [renewed, copy shifter.client, copy analyst.client],
    staff: [admin],
    refused: [
      (shifter.client, "POST PUT DELETE /accounts/* /invitations /releases /subsystems/*"),
      (shifter.client, "PUT /runs/:number"),
      (analyst.client, "POST PUT PATCH DELETE /* except /join /login /logout /password"),
    ],
    never_changes: [([shifter.client], "select * from flag_sheet where subsystem <> {subsystem}")],
  }
}

// This finds each route by itself, including any that's added later. Everyone may read everything.
test "an analyst changes nothing, and a crew only its own flags" {
  set_time_limit(5m)
  access_test.run(with_server, set_up_crew, [:shared("/*")], read_rows: test_db.rows)
}

type Block = Int where 1 <= it <= 8
data Step { is_calo: Bool, is_good: Bool, one_end: Block, other_end: Block, signs: Bool }
type Steps = List<Step> where it.size <= 8

test "after any flagging, a list matches a reading of each block's latest flags" (steps: Steps) {
  set_time_limit(5m)
  with_server(() => {
    ControlRoom { admin, bo, .. } = control_room()
    var good = Set<(Text, Int)>()
    for step in steps {
      subsystem = if step.is_calo { "calo" } else { "tracking" }
      (first, last) = (min(step.one_end, step.other_end), max(step.one_end, step.other_end))
      verdict = if step.is_good { "good" } else { "bad" }
      expect bo.mark(7, subsystem, verdict, [(first, last)]).status() == 204
      for block in first..=last {
        if step.is_good {
          good.add((subsystem, block))
        } else {
          _ = good.swap_remove((subsystem, block))
        }
      }

      if step.signs {
        _ = bo.sign_off(7, subsystem, admin.get("/runs/7/flags/{subsystem}").int_at("revision"))
      }
    }

    // Block n delivered 2 to the power of n - 1, so the total says exactly which blocks are in.
    for required in ["calo", "tracking", "calo,tracking"] {
      var total = 0
      for block in 1..=8 {
        if required.split(',').all(name => good.has((name, block))) { total += 1 << (block - 1) }
      }

      expect admin.get("/good-runs?subsystems={required}").json_at("luminosity") == "{total}.000000"
    }
  })
}

test "whatever fails, flags are saved whole or not at all, and a retry doesn't undo later ones" {
  set_time_limit(5m)
  with_server(() => {
    ControlRoom { admin, ann, bo } = control_room()
    retrying = bo.client.with_header("idempotency-key", "k")
    all_good = `{"good":[{"first":1,"last":8}]}`
    body = `{"flags":{"tracking":` + all_good + `,"calo":` + all_good + "}}"
    reply = simulate(() => retrying.patch("/runs/7/flags", body))

    // The request may still be running if its client was cut off, so read both sheets at once.
    saved = test_db.rows("select revision from flag_sheet").map(row => row[0]?.to_int())
    expect saved.is_empty() or saved == [1, 1]
    if reply.end is :status(204) { expect saved == [1, 1] }

    expect retrying.patch("/runs/7/flags", body).status() == 204
    expect ann.mark(7, "tracking", "bad", [(8, 8)]).status() == 204
    expect retrying.patch("/runs/7/flags", body).status() == 204
    expect admin.get("/good-runs?subsystems=calo,tracking").json_at("luminosity") == "127.000000"
  })
}
