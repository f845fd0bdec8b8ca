import tasks
import server/scenarios { anonymous, set_peer, wait }
import ./helpers { Timed, add_member, timed, with_server }
import ./rooms { ControlRoom, add_runs_to_800, control_room, with_slow_lists }

with scenarios

test "an analyst gets the blocks that are good for every subsystem that they name" {
  with_server(() => {
    ControlRoom { admin, ann, bo } = control_room()
    analyst = add_member(admin, "cy").client
    _ = ann.mark(7, "tracking", "good", [(5, 8), (1, 2), (3, 4)])
    _ = bo.mark(7, "calo", "good", [(1, 7)])
    _ = bo.mark(7, "calo", "bad", [(3, 4)])

    expect analyst.get("/good-runs?subsystems=tracking").json_at("runs.0.intervals")
      == `[{"first":1,"last":8,"luminosity":255.000000}]`
    expect analyst.get("/good-runs?subsystems=tracking,calo,calo").body
      == `{"subsystems":["calo","tracking"],"luminosity":115.000000,"runs":[{"run":7,`
        + `"luminosity":115.000000,"intervals":[{"first":1,"last":2,"luminosity":3.000000},`
        + `{"first":5,"last":7,"luminosity":112.000000}]}]}`
    expect analyst.get("/good-runs?subsystems=tracking,muon").body
      == `{"subsystems":["muon","tracking"],"luminosity":0.000000,"runs":[]}`
    expect anonymous().get("/good-runs?subsystems=tracking").status() == 401
  })
}

test "a total follows revised flags and corrected luminosity, and leaves out new blocks" {
  with_server(() => {
    ControlRoom { admin, ann, .. } = control_room()
    _ = ann.mark(7, "tracking", "good", [(1, 8)])
    _ = ann.mark(7, "tracking", "bad", [(8, 8)])
    expect admin.get("/good-runs?subsystems=tracking").json_at("luminosity") == "127.000000"

    _ = admin.put("/runs/7", `{"blocks":[0.1,0.1,0.1,0.1,0.1,0.1,0.1,50,50]}`)
    expect admin.get("/good-runs?subsystems=tracking").json_at("luminosity") == "0.700000"
  })
}

test "a list has each run of its range once, in order" {
  with_server(() => {
    ControlRoom { admin, ann, .. } = control_room()
    numbers: List<Int> = List.filled_by(40, i => 101 + i) + [Int.max_value()]
    for number in reverse numbers {
      _ = admin.put("/runs/{number}", `{"blocks":[1.5]}`)
      _ = ann.mark(number, "tracking", if number == 120 { "bad" } else { "good" }, [(1, 1)])
    }

    whole = admin.get("/good-runs?subsystems=tracking")
    listed = List.filled_by(whole.int_at("runs.size"), i => whole.int_at("runs.{i}.run"))
    expect listed == numbers.filter(number => number != 120)
    expect whole.json_at("luminosity") == "60.000000"

    part = admin.get("/good-runs?subsystems=tracking&first_run=119&last_run=121")
    expect part.int_at("runs.0.run") == 119 and part.int_at("runs.1.run") == 121
    expect part.json_at("luminosity") == "3.000000"
  })
}

test "a mistake in a study is refused, and doesn't change the list" {
  with_server(() => {
    admin = control_room().admin
    for query in [
      "",
      "subsystems=",
      "subsystems=tracking,",
      "subsystems=tracking,Calo",
      "subsystems=tracking&subsystems=calo",
      "subsystems=calo&first_run=0",
      "subsystems=calo&first_run=8&last_run=7",
      "subsystems=tracking&subsystem=calo",
      "subsystems=tracking&calo",
      "subsystems=calo&last-run=6",
      "subsystems=calo&last_run=",
    ] {
      expect admin.get("/good-runs?{query}").status() == 400
      expect admin.get("/good-runs.csv?{query}").status() == 400
      expect admin.get("/open-flags?{query}").status() == 400
    }
  })
}

type FieldName = first_run | last_run | subsystems | other(Text)
type FieldValue = run_8 | empty | left_out

fn field_of(name: FieldName, value: FieldValue) -> Text {
  spelled = match name {
    :first_run => "first_run"
    :last_run => "last_run"
    :subsystems => "subsystems"
    :other(text) => "x{text.percent_encode()}"
  }

  match value {
    :run_8 => "{spelled}=8"
    :empty => "{spelled}="
    :left_out => spelled
  }
}

test "no field of a study is ignored: it narrows the list, or the study is refused" (
  name: FieldName,
  value: FieldValue,
  comes_first: Bool,
) {
  set_time_limit(5m)
  with_server(() => {
    ControlRoom { admin, ann, .. } = control_room()
    for number in [8, 9] { _ = admin.put("/runs/{number}", `{"blocks":[1]}`) }
    for number in [7, 8, 9] { _ = ann.mark(number, "tracking", "good", [(1, 1)]) }

    field = field_of(name, value)
    query = if comes_first { "{field}&subsystems=tracking" } else { "subsystems=tracking&{field}" }
    (list, file) = (admin.get("/good-runs?{query}"), admin.get("/good-runs.csv?{query}"))
    if name is :first_run | :last_run and value == :run_8 {
      first = if name == :first_run { 8 } else { 7 }
      expect list.int_at("runs.size") == 2 and list.int_at("runs.0.run") == first
      expect file.body.lines()[1..] == ["{first},1,1,1.000000", "{first + 1},1,1,1.000000"]
    } else {
      expect list.status() == 400 and file.status() == 400
    }
  })
}

// Each request makes one subsystem good as it makes the other bad, so only half of one would put a
// block in the list.
test "a list never has half of a request's flags" {
  with_server(() => {
    ControlRoom { admin, bo, .. } = control_room()
    (good, bad) = (`{"good":[{"first":1,"last":8}]}`, `{"bad":[{"first":1,"last":8}]}`)
    _ = tasks.map_index(4, i => {
      for round in 0..6 {
        if i >= 2 {
          expect admin.get("/good-runs?subsystems=tracking,calo").int_at("runs.size") == 0
          continue
        }

        (tracking, calo) = if (i + round) % 2 == 0 { (good, bad) } else { (bad, good) }
        body = `{"flags":{"tracking":` + tracking + `,"calo":` + calo + "}}"
        expect bo.client.patch("/runs/7/flags", body).status() == 204
      }
    })
  })
}

test "a download has a row for each interval" {
  with_server(() => {
    ControlRoom { admin, ann, .. } = control_room()
    header = "run,first_block,last_block,luminosity\r\n"
    expect admin.get("/good-runs.csv?subsystems=tracking").body == header

    _ = admin.put("/runs/9", `{"blocks":[0.000001]}`)
    _ = ann.mark(9, "tracking", "good", [(1, 1)])
    _ = ann.mark(7, "tracking", "good", [(2, 3), (5, 5)])
    file = admin.get("/good-runs.csv?subsystems=tracking")
    expect file.body == header + "7,2,3,6.000000\r\n7,5,5,16.000000\r\n9,1,1,0.000001\r\n"
    expect file.header("content-type") == "text/csv; charset=utf-8"
    expect file.header("content-disposition").contains("good-runs.csv")
    expect anonymous().get("/good-runs.csv?subsystems=tracking").status() == 401
  })
}

test "many jobs that ask at once all get their list" {
  with_server(() => {
    ControlRoom { admin, ann, .. } = control_room()
    _ = ann.mark(7, "tracking", "good", [(1, 8)])
    totals =
      tasks.map_index(20, _ => admin.get("/good-runs?subsystems=tracking").json_at("luminosity"))
    expect totals.all(total => total == "255.000000")
  })
}

// ## Lists that take a while

// Runs 7 to 800 are recorded, and tracking has marked block 1 good in the first and the last.
fn room_with_long_list() -> ControlRoom {
  room = control_room()
  add_runs_to_800(8, "[1,2]")
  for number in [7, 800] { _ = room.ann.mark(number, "tracking", "good", [(1, 1)]) }
  room
}

// Runs 7 and 800 are in the first and the last batch, and both are changed between those reads.
test "a list of many runs shows the flags and luminosities of one moment" {
  with_slow_lists(room_with_long_list, room => {
    ControlRoom { admin, ann, .. } = room
    began = Clock.now()
    bodies = tasks.map_index(3, i => {
      if i > 0 {
        path = if i == 1 { "/good-runs" } else { "/good-runs.csv" }
        body = admin.get("{path}?subsystems=tracking").body
        expect Clock.now() - began > 35s
        return body
      }

      wait(6s)
      expect ann.mark(7, "tracking", "bad", [(1, 1)]).status() == 204
      expect ann.mark(800, "tracking", "good", [(2, 2)]).status() == 204
      expect admin.put("/runs/800", `{"blocks":[10,20]}`).status() == 204
      expect Clock.now() - began < 30s
      ""
    })

    part = `"luminosity":1.000000,"intervals":[{"first":1,"last":1,"luminosity":1.000000}]}`
    expect bodies[1]
      == `{"subsystems":["tracking"],"luminosity":2.000000,"runs":[{"run":7,`
        + part
        + `,{"run":800,`
        + part
        + "]}"
    expect bodies[2].lines()[1..] == ["7,1,1,1.000000", "800,1,1,1.000000"]
    expect admin.get("/good-runs.csv?subsystems=tracking").body.lines()[1..]
      == ["800,1,2,30.000000"]
  })
}

test "a list that takes over a minute is stopped, and never cut short" {
  with_slow_lists(room_with_long_list, delay: 700ms, room => {
    for path in ["/good-runs", "/good-runs.csv"] {
      list = timed(() => room.admin.get("{path}?subsystems=tracking"))
      expect list.reply.status() == 504
      expect 60s <= list.took < 66s  // Finding who is calling takes the rest.
    }
  })
}

// Asks for more lists than the server has connections, in both formats, and flags a block
// meanwhile. Returns the flag's reply, and then the lists'.
fn rush(room: ControlRoom) -> (Timed, List<Timed>) {
  replies = tasks.map_index(21, i => {
    if i == 0 {
      wait(10s)
      return timed(() => room.ann.mark(7, "tracking", "good", [(2, 2)]))
    }

    path = if i % 2 == 0 { "/good-runs" } else { "/good-runs.csv" }
    timed(() => room.admin.get("{path}?subsystems=tracking"))
  })

  (replies[0], copy replies[1..])
}

test "a rush for lists doesn't keep a crew waiting" {
  with_slow_lists(room_with_long_list, room => {
    alone = timed(() => room.ann.mark(7, "tracking", "good", [(3, 3)]))
    (flagged, _) = rush(room)
    expect flagged.reply.status() == 204

    // It may have to open a connection, but doesn't wait for a list to end.
    expect flagged.took < alone.took + 3s
  })
}

test "four lists are built at a time, and one that has waited 30 s gets 429" {
  with_slow_lists(room_with_long_list, room => {
    (_, lists) = rush(room)
    expect lists.count(list => list.reply.status() == 200) == 4
    for refused in lists.filter(list => list.reply.status() != 200) {
      expect refused.reply.status() == 429 and refused.reply.text_at("code") == "busy"
      expect 30s <= refused.took < 33s  // Finding who is calling takes the rest.
    }

    set_peer("sql", :ok)
    expect room.admin.get("/good-runs?subsystems=tracking").status() == 200
  })
}
