import server/scenarios { TestClient }
import ./helpers { publish, refusal, release_names, with_server }
import ./rooms { ControlRoom, room_with_release }

with scenarios

const no_changes = `{"was":8.850000,"now":8.850000,"runs":[]}`

fn changes_since_release(reader: TestClient) -> Text {
  reader.get("/releases/winter-v1/changes").body
}

test "changes show revised flags before they're signed, and corrected luminosity" {
  with_server(() => {
    ControlRoom { admin, bo, .. } = room_with_release()
    expect changes_since_release(bo.client) == no_changes

    _ = bo.mark(7, "tracking", "good", [(3, 3)])
    _ = bo.mark(7, "tracking", "bad", [(1, 1)])
    run_7 = `{"run":7,"was":3.850000,"now":3.550000,`
      + `"gained":[{"first":3,"last":3}],"lost":[{"first":1,"last":1}]}`
    expect changes_since_release(bo.client)
      == `{"was":8.850000,"now":8.550000,"runs":[` + run_7 + "]}"

    _ = admin.put("/runs/8", `{"blocks":[2,3.5]}`)
    expect changes_since_release(bo.client)
      == `{"was":8.850000,"now":9.050000,"runs":[`
        + run_7
        + `,{"run":8,"was":5.000000,"now":5.500000,"gained":[],"lost":[]}]}`
  })
}

test "a run isn't shown while its intervals and their luminosities are the same" {
  with_server(() => {
    ControlRoom { admin, bo, .. } = room_with_release()
    for verdict in ["bad", "good"] { _ = bo.mark(7, "tracking", verdict, [(1, 1)]) }
    expect admin.put("/runs/8", `{"blocks":[3,2]}`).status() == 204
    expect admin.put("/runs/7", `{"blocks":[1.5,1.25,7,1.1,0.9]}`).status() == 204
    expect changes_since_release(admin) == no_changes
    expect publish(admin, "winter-v2").status() == 201
    expect release_names(admin) == ["winter-v1", "winter-v2"]

    expect admin.put("/runs/7", `{"blocks":[1.5,1.25,7,1.1,0.9,1]}`).status() == 204
    for subsystem in ["tracking", "calo"] { _ = bo.mark(9, subsystem, "good", [(1, 1)]) }
    expect changes_since_release(admin) == no_changes
    expect refusal(publish(admin, "winter-v3")) == "409 not_ready"
  })
}

test "a run is shown if luminosity moves between its intervals" {
  with_server(() => {
    admin = room_with_release().admin
    _ = admin.put("/runs/7", `{"blocks":[1.6,1.25,1.2,1,0.9]}`)
    expect changes_since_release(admin)
      == `{"was":8.850000,"now":8.850000,"runs":[`
        + `{"run":7,"was":3.850000,"now":3.850000,"gained":[],"lost":[]}]}`
  })
}

test "a run that's in only one of the lists has 0 in the other" {
  with_server(() => {
    ControlRoom { admin, bo, .. } = room_with_release()
    _ = admin.put("/runs/6", `{"blocks":[0.5]}`)
    for subsystem in ["tracking", "calo"] { _ = bo.mark(6, subsystem, "good", [(1, 1)]) }
    _ = bo.mark(8, "calo", "bad", [(1, 2)])
    bo.sign_latest(8, "calo")
    expect changes_since_release(admin)
      == `{"was":8.850000,"now":4.350000,"runs":[`
        + `{"run":6,"was":0.000000,"now":0.500000,"gained":[{"first":1,"last":1}],"lost":[]},`
        + `{"run":8,"was":5.000000,"now":0.000000,"gained":[],"lost":[{"first":1,"last":2}]}]}`
  })
}
