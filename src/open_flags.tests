import tasks
import server/scenarios { Reply, anonymous, set_peer, wait }
import ./helpers { add_member, refusal, stretches, timed, with_server }
import ./other_program
import ./rooms {
  ControlRoom, add_runs_to_800, left_to_mark, room_with_open_flags, room_with_overlong_run,
  with_slow_lists,
}

with scenarios

// Returns each item as "7 calo".
fn places(page: Reply) -> List<Text> {
  List.filled_by(
    page.int_at("items.size"),
    i => "{page.int_at("items.{i}.run")} {page.text_at("items.{i}.subsystem")}",
  )
}

test "anyone with an account sees what's unmarked or unsigned, even in a run that a crew forgot" {
  with_server(() => {
    analyst = add_member(room_with_open_flags().admin, "cy").client
    path = "/open-flags?subsystems=tracking,calo&first_run=6&last_run=8"
    expect analyst.get(path).json_at("items")
      == `[{"run":7,"subsystem":"calo","unmarked":[{"first":5,"last":5}],`
        + `"unsigned":{"good":[],"bad":[]}},`
        + `{"run":8,"subsystem":"calo","unmarked":[{"first":1,"last":2}],`
        + `"unsigned":{"good":[],"bad":[]}},`
        + `{"run":8,"subsystem":"tracking","unmarked":[],`
        + `"unsigned":{"good":[{"first":1,"last":2}],"bad":[]}}]`

    expect places(analyst.get("/open-flags?subsystems=tracking")) == ["8 tracking", "9 tracking"]
    expect anonymous().get(path).status() == 401
  })
}

test "a signed run is open if a block was skipped, or is added" {
  with_server(() => {
    ControlRoom { admin, bo, .. } = room_with_open_flags()
    path = "/open-flags?subsystems=calo&first_run=8&last_run=8"
    _ = bo.mark(8, "calo", "good", [(2, 2)])
    bo.sign_latest(8, "calo")
    expect admin.get(path).json_at("items.0.unmarked") == stretches([(1, 1)])

    _ = bo.mark(8, "calo", "bad", [(1, 1)])
    expect admin.get(path).json_at("items.0.unsigned.bad") == stretches([(1, 1)])
    bo.sign_latest(8, "calo")
    expect admin.get(path).json_at("items") == "[]"

    _ = admin.put("/runs/8", `{"blocks":[2,3,4]}`)
    expect admin.get(path).json_at("items.0.unmarked") == stretches([(3, 3)])
  })
}

test "a dropped block isn't open, even if another program had stored it as unmarked" {
  with_server(() => {
    ControlRoom { admin, bo, .. } = room_with_open_flags()
    expect admin.put("/runs/10", `{"blocks":[2,3]}`).status() == 204
    _ = other_program.execute("insert into flag_sheet values (10, 'calo', 1, 'g-', '')")

    bo.sign_latest(10, "calo")
    expect admin.put("/runs/10", `{"blocks":[2]}`).status() == 204
    expect admin.get("/open-flags?subsystems=calo&first_run=10").json_at("items") == "[]"
  })
}

test "open flags come in pages, by run and then by name" {
  with_server(() => {
    admin = room_with_open_flags().admin
    var expected: List<Text> = ["9 calo", "9 tracking"]
    for number in 100..=159 {
      expect admin.put("/runs/{number}", `{"blocks":[1]}`).status() == 204
      expected.append(["{number} calo", "{number} tracking"])
    }

    path = "/open-flags?subsystems=tracking,calo&first_run=9"
    first = admin.get(path)
    second = admin.get("{path}&after={first.text_at("next")}")
    expect places(first) == expected[..100] and expected[99] == "148 tracking"
    expect places(second) == expected[100..] and expected.size == 122
    expect not second.contains(`"next":"`)

    // A page can end between two subsystems of one run.
    next = admin.get("{path}&limit=3").text_at("next")
    expect places(admin.get("{path}&limit=2&after={next}")) == ["100 tracking", "101 calo"]
  })
}

type Progress = untouched | marked | signed
type PageSize = Int where 1 <= it <= 3
type SomeRun = Int where 10 <= it <= 14

// A statement takes none of a test's time. So this spoils each run once it has been passed, and a
// page that still looked through that run would fail.
test "the pages have each open item once, and none looks through the runs before it" (
  progress: [[Progress; 2]; 5],
  limit: PageSize,
  last_run: SomeRun,
) {
  set_time_limit(5m)
  with_server(() => {
    ControlRoom { admin, bo, .. } = room_with_open_flags()
    var expected: List<Text> = ["9 calo", "9 tracking"]
    for number in 10..=14 {
      expect admin.put("/runs/{number}", `{"blocks":[1]}`).status() == 204
      for at, subsystem in ["calo", "tracking"] {
        reached = progress[number - 10][at]
        if reached != :untouched { _ = bo.mark(number, subsystem, "good", [(1, 1)]) }
        if reached == :signed { bo.sign_latest(number, subsystem) }
        if reached != :signed and number <= last_run { expected.push("{number} {subsystem}") }
      }
    }

    path = "/open-flags?subsystems=tracking,calo&first_run=9&last_run={last_run}&limit={limit}"
    var page = admin.get(path), found = places(page)
    while page.contains(`"next":"`) {
      reached = page.int_at("items.{limit - 1}.run")
      _ = other_program.execute("update run set delivered = 'spoiled' where number < {reached}")

      page = admin.get("{path}&after={page.text_at("next")}")
      expect page.status() == 200
      found.append(places(page))
    }

    expect found == expected
  })
}

// ## Taking turns

const run_7 = "/open-flags?subsystems=tracking,calo&first_run=7&last_run=7"

fn room_with_800_runs() -> ControlRoom {
  room = room_with_overlong_run()
  add_runs_to_800(8, "[1]")
  room
}

test "open flags wait up to 30 s for one of the lists' four turns, and a crew doesn't" {
  with_slow_lists(room_with_800_runs, room => {
    (analyst, bo) = (room.admin, room.bo)
    alone = timed(() => bo.mark(8, "tracking", "good", [(1, 1)]))
    _ = tasks.all(
      () => tasks.map_index(
        4,
        _ => expect analyst.get("/good-runs?subsystems=calo").status() == 200,
      ),
      () => {
        wait(3s)
        early = timed(() => analyst.get(run_7))
        expect refusal(early.reply) == "429 busy"
        expect 30s <= early.took < 33s  // Finding who is calling takes the rest.
      },
      () => {
        wait(20s)
        late = timed(() => analyst.get(run_7))
        expect late.reply.json_at("items") == left_to_mark(4, 5) and late.took > 15s
      },
      () => {
        wait(10s)
        flagged = timed(() => bo.mark(8, "tracking", "bad", [(1, 1)]))

        // It may have to open a connection, but doesn't wait for a list to end.
        expect flagged.reply.status() == 204 and flagged.took < alone.took + 3s
      },
    )
  })
}

// Another program's lock holds up open flags for 70 s, and not a crew's flagging.
test "open flags hold their turns, leave a crew its connections, and are stopped after a minute" {
  with_server(() => {
    ControlRoom { admin, bo, .. } = room_with_overlong_run()
    analyst = admin.with_timeout(2m)
    (_, replies, _) = tasks.all(
      () => other_program.hold_lock("lock table subsystem", 70s),
      () => tasks.map_index(60, _ => {
        wait(1s)
        timed(() => analyst.get(run_7))
      }),
      () => {
        wait(3s)
        flagged = timed(() => bo.mark(7, "tracking", "bad", [(1, 1)]))
        expect flagged.reply.status() == 204 and flagged.took < 1s
        expect refusal(analyst.get("/good-runs?subsystems=calo")) == "429 busy"
      },
    )

    expect replies.count(call => call.reply.status() == 504 and 60s <= call.took < 61s) == 4
    expect replies.count(call => call.reply.status() == 429 and 30s <= call.took < 31s) == 56
    expect analyst.get(run_7).status() == 200
  })
}
