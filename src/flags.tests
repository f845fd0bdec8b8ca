import tasks
import server/scenarios { TestClient }
import ./helpers { add_coordinator, add_to_crew, publish, refusal, stretches, with_server }
import ./rooms { ControlRoom, control_room }

with scenarios

test "a request changes just the blocks that it names, and bad wins within one" {
  with_server(() => {
    ControlRoom { ann, .. } = control_room()
    expect ann.client.get("/runs/7/flags/tracking").json_at("unmarked") == stretches([(1, 8)])

    overlapping =
      `{"flags":{"tracking":{"bad":[{"first":3,"last":4}],"good":[{"first":2,"last":6}]}}}`
    expect ann.client.patch("/runs/7/flags", overlapping).status() == 204
    for _ in 0..2 {
      expect ann.mark(7, "tracking", "good", [(4, 4)]).status() == 204
    }

    sheet = ann.client.get("/runs/7/flags/tracking")
    expect sheet.int_at("revision") == 2
    expect sheet.json_at("good") == stretches([(2, 2), (4, 6)])
    expect sheet.json_at("bad") == stretches([(3, 3)])
    expect sheet.json_at("unmarked") == stretches([(1, 1), (7, 8)])
    expect ann.client.get("/runs/8/flags/tracking").status() == 404
    expect ann.client.get("/runs/7/flags/trigger").status() == 404
  })
}

test "a request is refused whole if any of it is" {
  with_server(() => {
    ControlRoom { ann, bo, .. } = control_room()
    opening = `{"flags":{"tracking":{"good":[{"first":1,"last":8}]},`
    expect ann.client.patch("/runs/7/flags", opening + `"calo":{}}}`).status() == 403
    for rest in [
      `"calo":{"bad":[{"first":8,"last":9}]}}}`,
      `"calo":{"bad":[{"first":0,"last":1}]}}}`,
      `"calo":{"good":[{"first":3,"last":2}]}}}`,
      `"calo":{"bda":[{"first":1,"last":1}]}}}`,
      `"tracking":{"bad":[{"first":1,"last":1}]}}}`,
    ] {
      expect bo.client.patch("/runs/7/flags", opening + rest).status() == 400
    }

    expect bo.mark(8, "calo", "good", [(1, 1)]).status() == 404
    expect bo.client.get("/runs/7/flags/tracking").int_at("revision") == 0
  })
}

test "only a subsystem's crew flags it" {
  with_server(() => {
    ControlRoom { admin, bo, .. } = control_room()
    expect admin.patch("/runs/7/flags", `{"flags":{"calo":{}}}`).status() == 403
    expect bo.mark(7, "calo", "good", [(1, 1)]).status() == 204
    expect admin.delete("/subsystems/calo/crew/{bo.id}").status() == 204
    expect bo.mark(7, "calo", "good", [(2, 2)]).text_at("code") == "not_on_crew"
  })
}

test "flags that are sent at once are all kept" {
  with_server(() => {
    ControlRoom { admin, ann, bo } = control_room()
    statuses = tasks.map_index(9, i => {
      if i == 0 {
        return admin.put("/runs/7", `{"blocks":[1,1,1,1,1,1,1,1,1]}`).status()
      }

      shifter = if i % 2 == 0 { ann } else { bo }
      shifter.mark(7, "tracking", "bad", [(i, i)]).status()
    })

    expect statuses.all(status => status == 204)
    sheet = admin.get("/runs/7/flags/tracking")
    expect sheet.json_at("bad") == stretches([(1, 8)]) and sheet.int_at("revision") == 8
    expect sheet.json_at("unmarked") == stretches([(9, 9)])
  })
}

// ## Saying which flags were seen

// Ann is on calo's crew too. Run 7 has blocks of 1, 2 and 4, which she has marked good for calo, at
// revision 1, and signed.
fn room_with_signed_run() -> ControlRoom {
  room = control_room("[1,2,4]")
  add_to_crew(room.admin, room.ann.id, "calo")
  expect room.ann.mark(7, "calo", "good", [(1, 3)]).status() == 204
  expect room.ann.sign_off(7, "calo", 1).status() == 201
  room
}

const study = "subsystems=calo&first_run=7&last_run=7"

test "a stale terminal is told to look again, and doesn't erase a bad flag" {
  with_server(() => {
    ControlRoom { admin, ann, bo } = room_with_signed_run()
    expect bo.mark(7, "calo", "bad", [(2, 2)], revision: 1).status() == 204
    expect refusal(ann.mark(7, "calo", "good", [(1, 3)], revision: 1)) == "409 revised"

    kept = admin.get("/runs/7/flags/calo")
    expect kept.int_at("revision") == 2 and kept.json_at("bad") == stretches([(2, 2)])
    expect kept.json_at("unsigned.bad") == stretches([(2, 2)])
    expect admin.get("/good-runs.csv?{study}").body.lines()[1..]
      == ["7,1,1,1.000000", "7,3,3,4.000000"]
    cy = add_coordinator(admin, "cy").client
    expect refusal(publish(cy, "v1", ["calo"], 7, 7)) == "409 not_ready"

    expect ann.mark(7, "calo", "good", [(1, 3)], revision: 2).status() == 204
    changed_back = admin.get("/runs/7/flags/calo")
    expect changed_back.int_at("revision") == 3
    expect changed_back.json_at("unsigned") == `{"good":[],"bad":[]}`
    expect admin.get("/good-runs?{study}").json_at("luminosity") == "7.000000"
  })
}

// Marks 1 to 3 good for tracking at revision 0, and 1 to `last` good for calo at `revision`.
fn for_both(revision: Str, last: Int = 1) -> Text {
  tracking = `{"revision":0,"good":` + stretches([(1, 3)]) + "}"
  calo = `{"revision":` + revision + `,"good":` + stretches([(1, last)]) + "}"
  `{"flags":{"tracking":` + tracking + `,"calo":` + calo + "}}"
}

test "one stale subsystem stops a whole request, even if it would change no flag of its own" {
  with_server(() => {
    ControlRoom { admin, ann, bo } = room_with_signed_run()
    path = "/runs/7/flags"
    expect bo.mark(7, "calo", "bad", [(2, 2)]).status() == 204
    for revision in ["1", "3", "0", "-1"] {
      expect refusal(ann.client.patch(path, for_both(revision))) == "409 revised"
    }

    for revision in ["1.5", `"2"`, "null"] {
      expect ann.client.patch(path, for_both(revision)).status() == 400
    }

    untouched = admin.get("{path}/tracking")
    expect untouched.int_at("revision") == 0
    expect untouched.json_at("unmarked") == stretches([(1, 3)])

    expect ann.client.patch(path, for_both("2")).status() == 204
    expect admin.get("{path}/tracking").int_at("revision") == 1
    expect admin.get("{path}/calo").int_at("revision") == 2
  })
}

test "a stale request gets any other refusal first, even a later subsystem's" {
  with_server(() => {
    ControlRoom { admin, ann, bo } = room_with_signed_run()
    path = "/runs/7/flags"
    expect bo.mark(7, "calo", "bad", [(2, 2)]).status() == 204
    expect add_coordinator(admin, "cy").client.patch(path, for_both("1")).status() == 403
    expect refusal(ann.client.patch(path, for_both("1", last: 4))) == "400 bad_interval"
    expect ann.client.patch("/runs/61/flags", for_both("1")).status() == 404

    stale = `{"flags":{"calo":{"revision":1}`
    expect refusal(ann.client.patch(path, stale + `,"tracking":{"bad":[{"first":4,"last":4}]}}}`))
      == "400 bad_interval"
    expect refusal(ann.client.patch(path, stale + `,"trigger":{}}}`)) == "403 not_on_crew"
    expect refusal(ann.client.patch(path, stale + "}}")) == "409 revised"
  })
}

test "of two who revise the same flags at once, one is saved, and its retry gets the same reply" {
  set_time_limit(5m)
  with_server(() => {
    ControlRoom { admin, ann, bo } = room_with_signed_run()
    crew = [ann.with_key("k"), bo.with_key("k")]
    blocks = [(1, 1), (3, 3)]
    replies = simulate(
      only: [],
      () => tasks.map_index(2, i => crew[i].mark(7, "calo", "bad", [blocks[i]], revision: 1)),
    )

    saved = if replies[0].status() == 204 { 0 } else { 1 }
    expect replies[saved].status() == 204 and refusal(replies[1 - saved]) == "409 revised"
    expect crew[saved].mark(7, "calo", "bad", [blocks[saved]], revision: 1).status() == 204
    expect admin.get("/good-runs?{study}").json_at("luminosity") == ["6.000000", "3.000000"][saved]
    expect admin.get("/runs/7/flags/calo").int_at("revision") == 2
  })
}
