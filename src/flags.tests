import tasks
import server/scenarios
import ./helpers { ControlRoom, control_room, stretches, with_server }

with scenarios

test "a revision changes just the blocks that it names, and bad wins within one" {
  with_server(() => {
    ControlRoom { ann, .. } = control_room()
    expect ann.client.get("/runs/7/flags/tracking").json_at("unmarked") == stretches([(1, 8)])

    overlapping =
      `{"flags":{"tracking":{"bad":[{"first":3,"last":4}],"good":[{"first":2,"last":6}]}}}`
    expect ann.client.patch("/runs/7/flags", overlapping).status() == 204
    for _ in 0..2 {
      expect ann.mark(7, "tracking", "good", [(4, 4)]).status() == 204
    }

    sheet = ann.client.get("/runs/7/flags/tracking")
    expect sheet.int_at("revision") == 2
    expect sheet.json_at("good") == stretches([(2, 2), (4, 6)])
    expect sheet.json_at("bad") == stretches([(3, 3)])
    expect sheet.json_at("unmarked") == stretches([(1, 1), (7, 8)])
    expect ann.client.get("/runs/8/flags/tracking").status() == 404
    expect ann.client.get("/runs/7/flags/trigger").status() == 404
  })
}

test "a revision is refused whole if any of it is" {
  with_server(() => {
    ControlRoom { ann, bo, .. } = control_room()
    opening = `{"flags":{"tracking":{"good":[{"first":1,"last":8}]},`
    expect ann.client.patch("/runs/7/flags", opening + `"calo":{}}}`).status() == 403
    for rest in [
      `"calo":{"bad":[{"first":8,"last":9}]}}}`,
      `"calo":{"bad":[{"first":0,"last":1}]}}}`,
      `"calo":{"good":[{"first":3,"last":2}]}}}`,
      `"calo":{"bda":[{"first":1,"last":1}]}}}`,
      `"tracking":{"bad":[{"first":1,"last":1}]}}}`,
    ] {
      expect bo.client.patch("/runs/7/flags", opening + rest).status() == 400
    }

    expect bo.mark(8, "calo", "good", [(1, 1)]).status() == 404
    expect bo.client.get("/runs/7/flags/tracking").int_at("revision") == 0
  })
}

test "only a subsystem's crew flags it" {
  with_server(() => {
    ControlRoom { admin, bo, .. } = control_room()
    expect admin.patch("/runs/7/flags", `{"flags":{"calo":{}}}`).status() == 403
    expect bo.mark(7, "calo", "good", [(1, 1)]).status() == 204
    expect admin.delete("/subsystems/calo/crew/{bo.id}").status() == 204
    expect bo.mark(7, "calo", "good", [(2, 2)]).text_at("code") == "not_on_crew"
  })
}

test "revisions that are made at once are all kept" {
  with_server(() => {
    ControlRoom { admin, ann, bo } = control_room()
    statuses = tasks.map_index(9, i => {
      if i == 0 {
        return admin.put("/runs/7", `{"blocks":[1,1,1,1,1,1,1,1,1]}`).status()
      }

      shifter = if i % 2 == 0 { ann } else { bo }
      shifter.mark(7, "tracking", "bad", [(i, i)]).status()
    })

    expect statuses.all(status => status == 204)
    sheet = admin.get("/runs/7/flags/tracking")
    expect sheet.json_at("bad") == stretches([(1, 8)]) and sheet.int_at("revision") == 8
    expect sheet.json_at("unmarked") == stretches([(9, 9)])
  })
}
