import server/scenarios
import ./helpers { add_member, add_subsystem, signed_in, with_server }

with scenarios

test "a coordinator adds subsystems and chooses their crews" {
  with_server(() => {
    admin = signed_in("admin")
    ann = add_member(admin, "ann")
    expect add_subsystem(admin, "tracking").status() == 201
    expect add_subsystem(admin, "calo").status() == 201
    expect add_subsystem(admin, "calo").status() == 409
    for name in ["", "Calo", "calo,muon"] { expect add_subsystem(admin, name).status() == 400 }
    expect add_subsystem(ann.client, "muon").status() == 403

    seat = "/subsystems/tracking/crew/{ann.id}"
    expect ann.client.put(seat, "").status() == 403
    for _ in 0..2 { expect admin.put(seat, "").status() == 204 }
    expect admin.put("/subsystems/muon/crew/{ann.id}", "").status() == 404
    expect admin.put("/subsystems/calo/crew/nobody", "").status() == 404

    listing = ann.client.get("/subsystems")
    expect listing.json_at("items.0") == `{"name":"calo","crew":[]}`
    expect listing.text_at("items.1.crew.0.name") == "ann"

    expect admin.delete(seat).status() == 204
    expect admin.delete(seat).status() == 404
    expect admin.get("/subsystems").int_at("items.1.crew.size") == 0
  })
}

test "subsystems have a quota" {
  with_server(() => {
    admin = signed_in("admin")
    for n in 0..100 { expect add_subsystem(admin, "part-{n}").status() == 201 }
    expect add_subsystem(admin, "one-more").text_at("code") == "too_many"
  })
}
