import tasks
import server/scenarios { anonymous }
import ./helpers { ControlRoom, add_member, control_room, stretches, with_server }

with scenarios

test "an analyst gets the blocks that are good for every subsystem that they name" {
  with_server(() => {
    ControlRoom { admin, ann, bo } = control_room()
    analyst = add_member(admin, "cy").client
    _ = ann.mark(7, "tracking", "good", [(5, 8), (1, 2), (3, 4)])
    _ = bo.mark(7, "calo", "good", [(1, 7)])
    _ = bo.mark(7, "calo", "bad", [(3, 4)])

    expect analyst.get("/good-runs?subsystems=tracking").json_at("runs.0.intervals")
      == `[{"first":1,"last":8,"luminosity":255.000000}]`
    expect analyst.get("/good-runs?subsystems=tracking,calo,calo").body
      == `{"subsystems":["calo","tracking"],"luminosity":115.000000,"runs":[{"run":7,`
        + `"luminosity":115.000000,"intervals":[{"first":1,"last":2,"luminosity":3.000000},`
        + `{"first":5,"last":7,"luminosity":112.000000}]}]}`
    expect analyst.get("/good-runs?subsystems=tracking,muon").body
      == `{"subsystems":["muon","tracking"],"luminosity":0.000000,"runs":[]}`
    expect anonymous().get("/good-runs?subsystems=tracking").status() == 401
  })
}

test "a total follows revised flags and corrected luminosity, and leaves out new blocks" {
  with_server(() => {
    ControlRoom { admin, ann, .. } = control_room()
    _ = ann.mark(7, "tracking", "good", [(1, 8)])
    _ = ann.mark(7, "tracking", "bad", [(8, 8)])
    expect admin.get("/good-runs?subsystems=tracking").json_at("luminosity") == "127.000000"

    _ = admin.put("/runs/7", `{"blocks":[0.1,0.1,0.1,0.1,0.1,0.1,0.1,50,50]}`)
    expect admin.get("/good-runs?subsystems=tracking").json_at("luminosity") == "0.700000"
  })
}

test "a list has each run of its range once, in order" {
  with_server(() => {
    ControlRoom { admin, ann, .. } = control_room()
    numbers: List<Int> = List.filled_by(40, i => 101 + i) + [Int.max_value()]
    for number in reverse numbers {
      _ = admin.put("/runs/{number}", `{"blocks":[1.5]}`)
      _ = ann.mark(number, "tracking", if number == 120 { "bad" } else { "good" }, [(1, 1)])
    }

    whole = admin.get("/good-runs?subsystems=tracking")
    listed = List.filled_by(whole.int_at("runs.size"), i => whole.int_at("runs.{i}.run"))
    expect listed == numbers.filter(number => number != 120)
    expect whole.json_at("luminosity") == "60.000000"

    part = admin.get("/good-runs?subsystems=tracking&first_run=119&last_run=121")
    expect part.int_at("runs.0.run") == 119 and part.int_at("runs.1.run") == 121
    expect part.json_at("luminosity") == "3.000000"
  })
}

test "a mistake in a study is refused, and doesn't change the list" {
  with_server(() => {
    admin = control_room().admin
    for query in [
      "",
      "subsystems=",
      "subsystems=tracking,",
      "subsystems=tracking,Calo",
      "subsystems=tracking&subsystems=calo",
      "subsystems=calo&first_run=0",
      "subsystems=calo&first_run=8&last_run=7",
    ] {
      expect admin.get("/good-runs?{query}").status() == 400
      expect admin.get("/good-runs.csv?{query}").status() == 400
    }
  })
}

// Each revision makes one subsystem good as it makes the other bad, so only half of one would put a
// block in the list.
test "a list never has half of a revision" {
  with_server(() => {
    ControlRoom { admin, bo, .. } = control_room()
    (good, bad) = (`{"good":[{"first":1,"last":8}]}`, `{"bad":[{"first":1,"last":8}]}`)
    _ = tasks.map_index(4, i => {
      for round in 0..6 {
        if i >= 2 {
          expect admin.get("/good-runs?subsystems=tracking,calo").int_at("runs.size") == 0
          continue
        }

        (tracking, calo) = if (i + round) % 2 == 0 { (good, bad) } else { (bad, good) }
        body = `{"flags":{"tracking":` + tracking + `,"calo":` + calo + "}}"
        expect bo.client.patch("/runs/7/flags", body).status() == 204
      }
    })
  })
}

test "a download has a row for each interval" {
  with_server(() => {
    ControlRoom { admin, ann, .. } = control_room()
    header = "run,first_block,last_block,luminosity\r\n"
    expect admin.get("/good-runs.csv?subsystems=tracking").body == header

    _ = admin.put("/runs/9", `{"blocks":[0.000001]}`)
    _ = ann.mark(9, "tracking", "good", [(1, 1)])
    _ = ann.mark(7, "tracking", "good", [(2, 3), (5, 5)])
    file = admin.get("/good-runs.csv?subsystems=tracking")
    expect file.body == header + "7,2,3,6.000000\r\n7,5,5,16.000000\r\n9,1,1,0.000001\r\n"
    expect file.header("content-type") == "text/csv; charset=utf-8"
    expect file.header("content-disposition").contains("good-runs.csv")
    expect anonymous().get("/good-runs.csv?subsystems=tracking").status() == 401
  })
}

test "many jobs that ask at once all get their list" {
  with_server(() => {
    ControlRoom { admin, ann, .. } = control_room()
    _ = ann.mark(7, "tracking", "good", [(1, 8)])
    totals =
      tasks.map_index(20, _ => admin.get("/good-runs?subsystems=tracking").json_at("luminosity"))
    expect totals.all(total => total == "255.000000")
  })
}
