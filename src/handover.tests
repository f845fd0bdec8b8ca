import tasks
import server/scenarios
import ./helpers { stretches, with_server }
import ./rooms { ControlRoom, control_room }

with scenarios

test "a sign-off records who signed which flags, and stays as it was when they're revised" {
  with_server(() => {
    ControlRoom { admin, ann, bo } = control_room()
    _ = ann.mark(7, "tracking", "good", [(1, 4)])
    first = ann.sign_off(7, "tracking", 1)
    expect first.status() == 201
    expect first.text_at("signed_by.name") == "ann" and first.text_at("signed_by.id") == ann.id
    expect first.text_at("signed_at").starts_with("2027-03-01T09:0")
    expect first.json_at("flags") == `{"good":[{"first":1,"last":4}],"bad":[]}`
    expect bo.client.get("/runs/7/flags/tracking").json_at("unsigned") == `{"good":[],"bad":[]}`

    // The next shift finds a fault in a block that Ann signed as good.
    _ = bo.mark(7, "tracking", "good", [(1, 6)])
    _ = bo.mark(7, "tracking", "bad", [(2, 2)])
    changes = `{"good":[{"first":5,"last":6}],"bad":[{"first":2,"last":2}]}`
    expect admin.get("/good-runs?subsystems=tracking").json_at("luminosity") == "61.000000"
    expect bo.client.get("/runs/7/flags/tracking").json_at("unsigned") == changes
    expect bo.sign_off(7, "tracking", 3).json_at("flags") == changes

    _ = admin.post("/accounts/{ann.id}/disable", "")
    records = admin.get("/runs/7/sign-offs")
    expect records.int_at("items.size") == 2 and records.json_at("items.0") == first.body
    expect records.text_at("items.1.signed_by.name") == "bo"
    expect admin.get("/runs/8/sign-offs").status() == 404
  })
}

test "only the crew signs, only what it has seen, and only once" {
  with_server(() => {
    ControlRoom { admin, ann, bo } = control_room()
    expect ann.sign_off(7, "tracking", 0).text_at("code") == "nothing_to_sign"
    _ = bo.mark(7, "calo", "good", [(1, 8)])
    expect ann.sign_off(7, "calo", 1).status() == 403
    expect admin.post("/runs/7/sign-offs", `{"subsystem":"calo","revision":1}`).status() == 403
    expect bo.sign_off(8, "calo", 1).status() == 404

    _ = ann.mark(7, "tracking", "good", [(1, 8)])
    _ = bo.mark(7, "tracking", "bad", [(8, 8)])
    expect ann.sign_off(7, "tracking", 1).text_at("code") == "revised"
    expect ann.sign_off(7, "tracking", 2).status() == 201
    expect bo.sign_off(7, "tracking", 2).text_at("code") == "nothing_to_sign"
    expect bo.client.get("/runs/7/flags/calo").json_at("unsigned.good") == stretches([(1, 8)])
  })
}

test "when two sign as a third revises, at most one signs, and not for the new flag" {
  with_server(() => {
    ControlRoom { admin, ann, bo } = control_room()
    _ = ann.mark(7, "tracking", "good", [(1, 8)])
    statuses = tasks.map_index(3, i => match i {
      0 => ann.sign_off(7, "tracking", 1).status()
      1 => bo.sign_off(7, "tracking", 1).status()
      else => bo.mark(7, "tracking", "bad", [(3, 3)]).status()
    })

    expect statuses.sorted() is [201, 204, 409] | [204, 409, 409]
    records = admin.get("/runs/7/sign-offs")
    expect records.int_at("items.size") == statuses.count(status => status == 201)
    expect not records.contains(`"first":3`)
    expect admin.get("/runs/7/flags/tracking").json_at("unsigned.bad") == stretches([(3, 3)])
  })
}

test "whatever fails, a retry leaves one sign-off" {
  set_time_limit(5m)
  with_server(() => {
    ControlRoom { admin, ann, .. } = control_room()
    _ = ann.mark(7, "tracking", "good", [(1, 8)])
    retrying = ann.with_key("k")
    _ = simulate(() => retrying.sign_off(7, "tracking", 1))

    expect retrying.sign_off(7, "tracking", 1).json_at("flags.good") == stretches([(1, 8)])
    expect admin.get("/runs/7/sign-offs").int_at("items.size") == 1
    expect admin.get("/runs/7/flags/tracking").int_at("unsigned.good.size") == 0
  })
}

test "a sign-off that races with the signer's removal is made whole or refused" {
  set_time_limit(5m)
  with_server(() => {
    ControlRoom { admin, bo, .. } = control_room()
    _ = bo.mark(7, "calo", "good", [(1, 2)])
    statuses = simulate(only: [], () => tasks.map_index(2, i => match i {
      0 => bo.sign_off(7, "calo", 1).status()
      else => admin.delete("/subsystems/calo/crew/{bo.id}").status()
    }))

    expect statuses is [201, 204] | [403, 204]
    records = admin.get("/runs/7/sign-offs").int_at("items.size")
    expect records == if statuses[0] == 201 { 1 } else { 0 }
    expect admin.get("/runs/7/flags/calo").int_at("unsigned.good.size") == 1 - records
  })
}

test "a crew sees what it has left to sign in every run" {
  with_server(() => {
    ControlRoom { admin, ann, bo } = control_room()
    _ = admin.put("/runs/8", `{"blocks":[1,1]}`)
    _ = ann.mark(8, "tracking", "bad", [(2, 2)])
    _ = ann.mark(7, "tracking", "good", [(1, 8)])
    _ = bo.mark(7, "calo", "good", [(1, 8)])
    expect ann.client.get("/subsystems/tracking/unsigned").int_at("items.size") == 2

    _ = ann.sign_off(7, "tracking", 1)
    expect ann.client.get("/subsystems/tracking/unsigned").json_at("items")
      == `[{"run":8,"revision":1,"flags":{"good":[],"bad":[{"first":2,"last":2}]}}]`

    // A flag that's changed back is again the one that was signed.
    _ = ann.sign_off(8, "tracking", 1)
    _ = bo.mark(8, "tracking", "good", [(2, 2)])
    expect ann.client.get("/subsystems/tracking/unsigned").int_at("items.0.revision") == 2
    _ = bo.mark(8, "tracking", "bad", [(2, 2)])
    expect ann.client.get("/subsystems/tracking/unsigned").int_at("items.size") == 0
    expect ann.client.get("/subsystems/trigger/unsigned").status() == 404
  })
}
