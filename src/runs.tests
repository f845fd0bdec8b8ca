import server/scenarios
import ./helpers { add_member, signed_in, with_server }

with scenarios

test "a run can grow and be corrected, but can't lose blocks" {
  with_server(() => {
    admin = signed_in("admin")
    expect admin.get("/runs/7").status() == 404
    expect admin.put("/runs/7", `{"blocks":[0.1,0.2]}`).status() == 204
    expect admin.get("/runs/7").body
      == `{"run":7,"luminosity":0.300000,"blocks":[0.100000,0.200000]}`

    expect admin.put("/runs/7", `{"blocks":[0.1,0.25,3]}`).status() == 204
    expect admin.put("/runs/7", `{"blocks":[9,9]}`).text_at("code") == "fewer_blocks"
    expect admin.put("/runs/3", `{"blocks":[0]}`).status() == 204

    first = admin.get("/runs?limit=1")
    expect first.int_at("items.0.run") == 3
    expect admin.get("/runs?after={first.text_at("next")}").json_at("items")
      == `[{"run":7,"block_count":3,"luminosity":3.350000}]`
  })
}

test "only a coordinator records a run, and only with exact luminosities in range" {
  with_server(() => {
    admin = signed_in("admin")
    expect add_member(admin, "ann").client.put("/runs/7", `{"blocks":[1]}`).status() == 403
    expect admin.put("/runs/0", `{"blocks":[1]}`).status() == 404
    for blocks in ["", "-1", "0.0000001", "1000000.000001", "null", "1" + ",1".repeat(10_000)] {
      expect admin.put("/runs/7", "\{\"blocks\":[{blocks}]}").status() == 400
    }

    expect admin.get("/runs").int_at("items.size") == 0
  })
}
