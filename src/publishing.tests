import tasks
import server/scenarios { TestClient, anonymous, move_clock, set_peer, wait }
import ./helpers { add_coordinator, publish, refusal, release_names, set_role, timed, with_server }
import ./other_program
import ./rooms {
  ControlRoom, add_runs_to_800, room_with_open_flags, room_with_release, with_slow_lists,
}

with scenarios

test "a list is published once every block of its runs is marked and signed" {
  with_server(() => {
    ControlRoom { admin, bo, .. } = room_with_open_flags()
    expect refusal(publish(admin, "winter-v1")) == "409 not_ready"
    expect admin.get("/releases").json_at("items") == "[]"

    // All that's left to sign is a bad flag, which is in no list. Run 9 stays open.
    _ = bo.mark(7, "calo", "bad", [(5, 5)])
    _ = bo.mark(8, "calo", "good", [(1, 2)])
    for subsystem in ["tracking", "calo"] { bo.sign_latest(8, subsystem) }
    expect refusal(publish(admin, "winter-v1")) == "409 not_ready"

    bo.sign_latest(7, "calo")
    published = publish(admin, "winter-v1")
    expect published.status() == 201
    expect published.body
      == `{"name":"winter-v1","subsystems":["calo","tracking"],"first_run":6,"last_run":8,`
        + `"luminosity":8.850000,"published_by":{"id":"`
        + admin.get("/accounts").text_at("items.0.id")
        + `","name":"admin"},"published_at":`
        + published.json_at("published_at")
        + "}"
    expect published.text_at("published_at").starts_with("2027-03-01T09:0")
    expect bo.client.get("/releases/winter-v1").body == published.body
    expect bo.client.get("/releases").json_at("items") == "[{published.body}]"
  })
}

test "a list with no block is refused, and its name stays free" {
  with_server(() => {
    ControlRoom { admin, bo, .. } = room_with_release()
    _ = bo.mark(8, "calo", "bad", [(1, 2)])
    expect refusal(publish(admin, "late", first_run: 8)) == "409 not_ready"
    expect publish(admin, "other", ["tracking", "tracking"]).json_at("subsystems") == `["tracking"]`

    bo.sign_latest(8, "calo")
    expect refusal(publish(admin, "late", first_run: 8)) == "409 empty_list"
    expect refusal(publish(admin, "late", first_run: 20, last_run: 30)) == "409 empty_list"
    published = publish(admin, "late", ["tracking"], first_run: 8)
    expect published.status() == 201 and published.json_at("luminosity") == "5.000000"

    _ = admin.put("/runs/8", `{"blocks":[0,0]}`)
    expect publish(admin, "dark", ["tracking"], first_run: 8).json_at("luminosity") == "0.000000"

    expect release_names(admin) == ["winter-v1", "other", "late", "dark"]
    next = admin.get("/releases?limit=2").text_at("next")
    expect admin.get("/releases?limit=1&after={next}").json_at("items") == "[{published.body}]"
  })
}

test "only a coordinator publishes, and only under a new name" {
  with_server(() => {
    ControlRoom { admin, bo, .. } = room_with_release()
    expect publish(bo.client, "winter-v2").status() == 403
    expect publish(anonymous(), "winter-v2").status() == 401
    expect refusal(publish(admin, "winter-v1")) == "409 taken"
    expect refusal(publish(admin, "winter-v1", last_run: 9)) == "409 taken"
    expect refusal(publish(admin, "winter-v2", last_run: 9)) == "409 not_ready"

    cy = add_coordinator(admin, "cy")
    expect publish(cy.client, "winter-v2").text_at("published_by.name") == "cy"

    expect admin.get("/releases/spring").status() == 404
    expect admin.get("/releases/Winter").status() == 404
    for path in ["/releases", "/releases/winter-v1"] {
      expect anonymous().get(path).status() == 401
    }
  })
}

test "a mistake in a request gets 400, even if its name is taken" {
  with_server(() => {
    admin = room_with_release().admin
    for name in ["Winter", "", "w".repeat(41)] { expect publish(admin, name).status() == 400 }
    mistakes: List<List<Str>> = [[], ["trigger"], ["calo", "Calo"], ["tracking,calo"], [""]]
    for subsystems in mistakes {
      expect refusal(publish(admin, "winter-v1", subsystems)) == "400 unknown_subsystem"
    }

    expect refusal(publish(admin, "winter-v1", first_run: 9)) == "400 bad_range"
    for body in [
      `{"subsystems":["calo"],"first_run":6,"last_run":8}`,
      `{"name":"spring","first_run":6,"last_run":8}`,
      `{"name":"spring","subsystems":["calo"],"last_run":8}`,
      `{"name":"spring","subsystems":["calo"],"first_run":6}`,
      `{"name":"spring","subsystems":["calo"],"first_run":6,"last_run":null}`,
      `{"name":"spring","subsystems":["calo"],"first_run":0,"last_run":8}`,
      `{"name":"spring","subsystems":["calo"],"first_run":6,"last_run":8,"luminosity":9}`,
    ] {
      expect admin.post("/releases", body).status() == 400
    }

    expect release_names(admin) == ["winter-v1"]
  })
}

test "a retry gets the first reply, even once the flags have changed" {
  with_server(() => {
    ControlRoom { admin, bo, .. } = room_with_release()
    retrying = admin.with_header("idempotency-key", "k")
    expect refusal(publish(retrying, "winter-v2", last_run: 9)) == "409 not_ready"
    first = publish(retrying, "winter-v2")
    expect first.status() == 201
    expect refusal(publish(retrying, "winter-v3")) == "409 key_reused"

    _ = bo.mark(8, "calo", "bad", [(1, 1)])
    again = publish(retrying, "winter-v2")
    expect again.status() == 201 and again.body == first.body
    expect refusal(publish(retrying, "winter-v3")) == "409 key_reused"
    expect refusal(publish(admin.with_header("idempotency-key", "j"), "winter-v2")) == "409 taken"
    expect release_names(admin) == ["winter-v1", "winter-v2"]
  })
}

test "releases are listed in the order that they were published, even if the clock is set back" {
  with_server(() => {
    admin = room_with_release().admin
    move_clock(-1h)
    expect publish(admin, "winter-v2").text_at("published_at").starts_with("2027-03-01T08:0")
    expect release_names(admin) == ["winter-v1", "winter-v2"]
  })
}

// ## Races and faults

fn rows_of(reader: TestClient, name: Str) -> List<Text> {
  reader.get("/releases/{name}/good-runs.csv").body.lines()[1..].map(line => copy line)
}

const released_rows: List<Text> = ["7,1,2,2.750000", "7,4,4,1.100000", "8,1,2,5.000000"]

// Block 3 was signed as bad, so a list that has it was never ready.
test "while a flag is switched back and forth, a name is published once, and only what's signed" {
  set_time_limit(5m)
  with_server(() => {
    ControlRoom { admin, bo, .. } = room_with_release()
    for verdict in ["bad", "good"] { _ = bo.mark(8, "calo", verdict, [(1, 1)]) }

    (_, winners) = simulate(
      only: [],
      () => tasks.all(
        () => {
          for turn in 0..12 {
            verdict = if turn % 2 == 0 { "good" } else { "bad" }
            expect bo.mark(7, "tracking", verdict, [(3, 3)]).status() == 204
          }
        },
        () => List.filled_by(6, i => {
          replies = tasks.map_index(2, _ => publish(admin, "race-{i}"))
          refused = replies.filter(reply => reply.status() != 201)
          expect refused.all(reply => refusal(reply) is "409 taken" | "409 not_ready")
          expect refused.size >= 1
          if refused.size == 1 { some("race-{i}") } else { none }
        }),
      ),
    )

    names = release_names(admin)
    expect names[1..] == winners.filter_map(name => copy name)
    for name in names { expect rows_of(admin, name) == released_rows }
  })
}

test "of two requests for one name at once, the second is told it's taken, unless it's a retry" {
  set_time_limit(5m)
  with_server(() => {
    admin = room_with_release().admin
    is_retry = each(false, true)
    client = if is_retry { admin.with_header("idempotency-key", "k") } else { copy admin }
    replies = simulate(only: [], () => tasks.map_index(2, _ => publish(client, "winter-v2")))
      .sorted_by(reply => reply.status())

    expect replies[0].status() == 201
    expect if is_retry {
      replies[1].body == replies[0].body
    } else {
      refusal(replies[1]) == "409 taken"
    }

    expect release_names(admin) == ["winter-v1", "winter-v2"]
  })
}

test "whatever fails, a retry leaves one whole release" {
  set_time_limit(5m)
  with_server(() => {
    admin = room_with_release().admin
    retrying = admin.with_header("idempotency-key", "k")
    first = simulate(() => publish(retrying, "winter-v2"))

    again = publish(retrying, "winter-v2")
    expect again.status() == 201
    if first.end is :status(201) { expect again.body == first.body }
    expect release_names(admin) == ["winter-v1", "winter-v2"]
    expect rows_of(admin, "winter-v2") == released_rows
  })
}

// ## Releases that take a while

// Calo has marked and signed runs 9 to 800 too, and its list of them all is published as "long".
fn room_with_long_release() -> ControlRoom {
  room = room_with_release()
  add_runs_to_800(10, "[1]")
  other_program.transaction([
    "insert into flag_sheet select number, 'calo', 1, 'b' from run where number > 8",
    "update flag_sheet set signed = marks where run_number > 8",
    """
      insert into sign_off (run_number, subsystem, revision, marks, signer_id, signer_name)
      select number, 'calo', 1, 'b', {room.bo.id}, 'bo' from run where number > 8
      """,
  ])

  expect publish_long(room.admin.with_header("idempotency-key", "long"), "long") == "201"
  room
}

fn publish_long(client: TestClient, name: Str) -> Text {
  reply = publish(client, name, ["calo"], 1, 800)
  if reply.status() == 201 { "201" } else { refusal(reply) }
}

// Runs 7 and 800 are in the first and the last batch, and both are changed between those reads.
test "a release and its changes each show one moment, while crews go on revising" {
  with_slow_lists(room_with_long_release, room => {
    ControlRoom { admin, bo, .. } = room
    (published, changes, _) = tasks.all(
      () => timed(() => publish(admin, "slow", ["calo"], 1, 800)),
      () => admin.get("/releases/long/changes"),
      () => {
        wait(8s)
        expect bo.mark(7, "calo", "bad", [(1, 1)]).status() == 204
        expect bo.mark(800, "calo", "good", [(1, 1)]).status() == 204
      },
    )

    expect published.reply.status() == 201 and published.took > 35s
    expect changes.json_at("runs") == "[]"
    set_peer("sql", :ok)
    expect rows_of(admin, "slow") == ["7,1,4,5.050000", "8,1,2,5.000000"]
    expect admin.get("/releases/slow/changes").int_at("runs.size") == 2
  })
}

test "publishing and changes are stopped after a minute, and the name stays free" {
  with_slow_lists(room_with_long_release, delay: 700ms, room => {
    admin = room.admin
    published = timed(() => publish(admin, "slow", ["calo"], 1, 800))

    // A stopped request loses its connection, and opening one takes several slow round trips.
    expect admin.get("/releases/slow").status() == 404
    changes = timed(() => admin.get("/releases/long/changes"))
    for stopped in [published, changes] {
      expect stopped.reply.status() == 504
      expect 60s <= stopped.took < 66s  // Finding who is calling takes the rest.
    }

    set_peer("sql", :ok)
    expect publish_long(admin, "slow") == "201"
  })
}

test "releases share the four turns with lists, and don't keep a crew waiting" {
  with_slow_lists(room_with_long_release, room => {
    ControlRoom { admin, bo, .. } = room
    alone = timed(() => bo.mark(7, "tracking", "good", [(1, 1)]))
    paths = [
      "/good-runs?subsystems=calo", "/releases/long/changes", "/releases/long/good-runs",
      "/releases/long/good-runs.csv",
    ]

    _ = tasks.all(
      () => tasks.map_index(2, i => expect publish_long(admin, "early-{i}") == "201"),
      () => tasks.map_index(2, i => expect admin.get(paths[i]).status() == 200),
      () => tasks.map_index(16, i => {
        wait(3s)
        refused = if i < 4 { refusal(admin.get(paths[i])) } else { publish_long(admin, "late-{i}") }
        expect refused == "429 busy"
      }),
      () => {
        wait(3s)
        expect publish_long(admin.with_header("idempotency-key", "long"), "long") == "201"
      },
      () => {
        wait(10s)
        flagged = timed(() => bo.mark(7, "tracking", "bad", [(2, 2)]))

        // It may have to open a connection, but doesn't wait for a list to end.
        expect flagged.reply.status() == 204 and flagged.took < alone.took + 3s
      },
    )

    expect release_names(admin).sorted() == ["early-0", "early-1", "long", "winter-v1"]
  })
}

test "releases that are slow to save hold their turns, and so don't take a crew's connections" {
  with_server(() => {
    ControlRoom { admin, bo, .. } = room_with_release()
    _ = tasks.all(
      () => other_program.hold_lock("lock table release in share mode", 8s),
      () => tasks.map_index(20, i => {
        wait(1s)
        published = timed(() => publish(admin, "rush-{i}", ["calo"]))
        expect published.reply.status() == 201 and published.took > 5s
      }),
      () => {
        wait(3s)
        flagged = timed(() => bo.mark(7, "tracking", "good", [(3, 3)]))
        expect flagged.reply.status() == 204 and flagged.took < 1s
      },
    )
  })
}

test "a coordinator who is demoted or disabled while their list is built publishes nothing" {
  with_slow_lists(room_with_long_release, room => {
    admin = room.admin
    cy = add_coordinator(admin, "cy")
    is_demoted = each(true, false)
    (reply, _) = tasks.all(
      () => publish(cy.client.with_timeout(2m), "slow", ["calo"], 1, 800),
      () => {
        wait(8s)
        if is_demoted {
          set_role(admin, cy.id, "member")
        } else {
          expect admin.post("/accounts/{cy.id}/disable", "").status() == 204
        }
      },
    )

    expect reply.status() == if is_demoted { 403 } else { 401 }
    expect admin.get("/releases/slow").status() == 404
  })
}
