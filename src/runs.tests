import tasks
import server/scenarios { TestClient, start }
import ./helpers { add_member, publish, refusal, signed_in, stretches, with_server }
import ./rooms { ControlRoom, left_to_mark, room_with_overlong_run }

with scenarios

test "a run can grow, shrink and be corrected" {
  with_server(() => {
    admin = signed_in("admin")
    expect admin.get("/runs/7").status() == 404
    expect admin.put("/runs/7", `{"blocks":[0.1,0.2]}`).status() == 204
    expect admin.get("/runs/7").body
      == `{"run":7,"luminosity":0.300000,"blocks":[0.100000,0.200000]}`

    expect admin.put("/runs/7", `{"blocks":[9,9,9,9]}`).status() == 204
    expect admin.put("/runs/7", `{"blocks":[0.1,0.25,3]}`).status() == 204
    expect admin.put("/runs/3", `{"blocks":[0]}`).status() == 204

    first = admin.get("/runs?limit=1")
    expect first.int_at("items.0.run") == 3
    expect admin.get("/runs?after={first.text_at("next")}").json_at("items")
      == `[{"run":7,"block_count":3,"luminosity":3.350000}]`
  })
}

test "only a coordinator records a run, and only with exact luminosities in range" {
  with_server(() => {
    admin = signed_in("admin")
    expect add_member(admin, "bo").client.put("/runs/7", `{"blocks":[1]}`).status() == 403
    expect admin.put("/runs/0", `{"blocks":[1]}`).status() == 404
    for blocks in ["", "-1", "0.0000001", "1000000.000001", "null", "1" + ",1".repeat(10_000)] {
      expect admin.put("/runs/7", "\{\"blocks\":[{blocks}]}").status() == 400
    }

    expect admin.get("/runs").int_at("items.size") == 0
  })
}

// ## Shortening a run

const study = "subsystems=tracking,calo&first_run=7&last_run=7"
const real_blocks = `{"blocks":[1.5,1.25,1.2]}`

fn open_flags(reader: TestClient) -> Text { reader.get("/open-flags?{study}").json_at("items") }

// All that's shown of run 7.
fn shown(reader: TestClient) -> List<Text> {
  ["", "/flags/tracking", "/flags/calo", "/sign-offs"].map(path => {
    reply = reader.get("/runs/7{path}")
    expect reply.status() == 200
    copy reply.body
  })
}

test "a run that's shortened to its real blocks can be published, and can grow again" {
  with_server(() => {
    ControlRoom { admin, bo, .. } = room_with_overlong_run()
    expect open_flags(admin) == left_to_mark(4, 5)
    expect refusal(publish(admin, "spring", first_run: 7, last_run: 7)) == "409 not_ready"

    expect admin.put("/runs/7", real_blocks).status() == 204
    expect admin.get("/runs/7").body
      == `{"run":7,"luminosity":3.950000,"blocks":[1.500000,1.250000,1.200000]}`
    expect admin.get("/runs").int_at("items.0.block_count") == 3
    for subsystem in ["tracking", "calo"] {
      sheet = admin.get("/runs/7/flags/{subsystem}")
      expect sheet.int_at("revision") == 1 and sheet.json_at("unmarked") == "[]"
      expect sheet.json_at("unsigned") == `{"good":[],"bad":[]}`
    }

    expect open_flags(admin) == "[]"
    published = publish(admin, "spring", first_run: 7, last_run: 7)
    expect published.status() == 201 and published.json_at("luminosity") == "2.700000"
    expect admin.get("/releases/spring/good-runs.csv").body.lines()[1..]
      == ["7,1,1,1.500000", "7,3,3,1.200000"]

    expect refusal(bo.mark(7, "tracking", "bad", [(3, 4)])) == "400 bad_interval"
    expect admin.get("/runs/7/flags/tracking").json_at("good") == stretches([(1, 3)])

    expect admin.put("/runs/7", `{"blocks":[1.5,1.25,1.2,0.5]}`).status() == 204
    for subsystem in ["tracking", "calo"] {
      expect admin.get("/runs/7/flags/{subsystem}").json_at("unmarked") == stretches([(4, 4)])
      expect bo.mark(7, subsystem, "good", [(4, 4)]).status() == 204
    }

    expect admin.get("/releases/spring/changes").body
      == `{"was":2.700000,"now":3.200000,"runs":[{"run":7,"was":2.700000,"now":3.200000,`
        + `"gained":[{"first":4,"last":4}],"lost":[]}]}`
  })
}

test "one recording shortens a run and corrects it, and that outlasts a restart" {
  with_server(() => {
    admin = room_with_overlong_run().admin
    expect admin.put("/runs/7", `{"blocks":[1.5,1.25,2,1]}`).status() == 204
    for restarts in [false, true] {
      if restarts { start([]) }
      expect admin.get("/runs/7").json_at("luminosity") == "5.750000"
      expect admin.get("/good-runs?{study}").json_at("luminosity") == "3.500000"
      expect open_flags(admin) == left_to_mark(4, 4)
    }
  })
}

test "a crew can sign the flags that it saw before the run was shortened" {
  with_server(() => {
    ControlRoom { admin, bo, .. } = room_with_overlong_run()
    _ = bo.mark(7, "tracking", "bad", [(1, 1)])
    expect bo.client.get("/runs/7/flags/tracking").int_at("revision") == 2

    expect admin.put("/runs/7", real_blocks).status() == 204
    first_is_bad = `{"good":[],"bad":[{"first":1,"last":1}]}`
    sheet = bo.client.get("/runs/7/flags/tracking")
    expect sheet.json_at("bad") == stretches([(1, 1)]) and sheet.json_at("unsigned") == first_is_bad
    expect admin.get("/good-runs.csv?{study}").body.lines()[1..] == ["7,3,3,1.200000"]

    signed = bo.sign_off(7, "tracking", 2)
    expect signed.status() == 201 and signed.json_at("flags") == first_is_bad
  })
}

test "only a coordinator shortens a run, and to no less than one block" {
  with_server(() => {
    ControlRoom { admin, bo, .. } = room_with_overlong_run()
    expect admin.put("/runs/8", `{"blocks":[1` + ",1".repeat(9_999) + "]}").status() == 204
    expect bo.client.put("/runs/8", `{"blocks":[2]}`).status() == 403
    expect admin.put("/runs/8", `{"blocks":[]}`).status() == 400
    expect admin.get("/runs/8").int_at("blocks.size") == 10_000

    for _ in 0..2 {
      expect admin.put("/runs/8", `{"blocks":[2]}`).status() == 204
    }

    expect admin.get("/runs/8").json_at("luminosity") == "2.000000"
    expect admin.get("/runs/8/flags/tracking").json_at("unmarked") == stretches([(1, 1)])
  })
}

test "a block that any crew has flagged isn't dropped, signed or not, and nothing is corrected" {
  with_server(() => {
    ControlRoom { admin, bo, .. } = room_with_overlong_run()
    subsystem = each("tracking", "calo")
    expect bo.mark(7, subsystem, each("good", "bad"), [(4, 4)]).status() == 204
    if each(false, true) { bo.sign_latest(7, subsystem) }
    before = shown(admin)

    for body in [`{"blocks":[9]}`, `{"blocks":[9,9,9]}`] {
      refused = admin.put("/runs/7", body)
      expect refusal(refused) == "409 fewer_blocks" and refused.contains("before block 4,")
      expect shown(admin) == before
    }

    expect admin.put("/runs/7", `{"blocks":[9,9,9,9]}`).status() == 204
  })
}

test "of a shortening and a flag for a block that it drops, just one is saved" {
  set_time_limit(5m)
  with_server(() => {
    ControlRoom { admin, bo, .. } = room_with_overlong_run()
    (shortened, flagged) = simulate(
      only: [],
      () => tasks.all(
        () => admin.put("/runs/7", real_blocks).status(),
        () => bo.mark(7, "tracking", "good", [(4, 4)]).status(),
      ),
    )

    expect (shortened, flagged) is (204, 400) | (409, 204)
    (block_count, last_good) = if shortened == 204 { (3, 3) } else { (5, 4) }
    expect admin.get("/runs/7").int_at("blocks.size") == block_count
    expect admin.get("/runs/7/flags/tracking").json_at("good") == stretches([(1, last_good)])
  })
}

test "whatever fails, a retry of a shortening doesn't undo a later recording" {
  set_time_limit(5m)
  with_server(() => {
    admin = room_with_overlong_run().admin
    before = shown(admin)
    retrying = admin.with_header("idempotency-key", "k")
    _ = simulate(() => retrying.put("/runs/7", real_blocks))

    expect retrying.put("/runs/7", real_blocks).status() == 204
    expect open_flags(admin) == "[]"
    expect admin.put("/runs/7", `{"blocks":[1.5,1.25,1.2,1.1,0.9]}`).status() == 204
    expect retrying.put("/runs/7", real_blocks).status() == 204
    expect shown(admin) == before
  })
}
