import server/scenarios { anonymous }
import ./helpers {
  Winter, add_member, publish, published_winter, refusal, release_names, set_role,
  unfinished_winter, with_server,
}

with scenarios

test "a list is published once every block of its runs is marked and signed" {
  with_server(() => {
    Winter { admin, ann } = unfinished_winter()
    expect refusal(publish(admin, "winter-v1")) == "409 not_ready"
    expect admin.get("/releases").json_at("items") == "[]"

    // All that's left to sign is a bad flag, which is in no list. Run 9 stays open.
    _ = ann.mark(7, "calo", "bad", [(5, 5)])
    _ = ann.mark(8, "calo", "good", [(1, 2)])
    for subsystem in ["tracking", "calo"] { ann.sign_latest(8, subsystem) }
    expect refusal(publish(admin, "winter-v1")) == "409 not_ready"

    ann.sign_latest(7, "calo")
    published = publish(admin, "winter-v1")
    expect published.status() == 201
    expect published.body
      == `{"name":"winter-v1","subsystems":["calo","tracking"],"first_run":6,"last_run":8,`
        + `"luminosity":8.850000,"published_by":{"id":"`
        + admin.get("/accounts").text_at("items.0.id")
        + `","name":"admin"},"published_at":`
        + published.json_at("published_at")
        + "}"
    expect published.text_at("published_at").starts_with("2027-03-01T09:0")
    expect ann.client.get("/releases/winter-v1").body == published.body
    expect ann.client.get("/releases").json_at("items") == "[{published.body}]"
  })
}

test "a list with no block is refused, and its name stays free" {
  with_server(() => {
    Winter { admin, ann } = published_winter()
    _ = ann.mark(8, "calo", "bad", [(1, 2)])
    expect refusal(publish(admin, "late", first_run: 8)) == "409 not_ready"
    expect publish(admin, "other", ["tracking", "tracking"]).json_at("subsystems") == `["tracking"]`

    ann.sign_latest(8, "calo")
    expect refusal(publish(admin, "late", first_run: 8)) == "409 empty_list"
    expect refusal(publish(admin, "late", first_run: 20, last_run: 30)) == "409 empty_list"
    published = publish(admin, "late", ["tracking"], first_run: 8)
    expect published.status() == 201 and published.json_at("luminosity") == "5.000000"

    _ = admin.put("/runs/8", `{"blocks":[0,0]}`)
    expect publish(admin, "dark", ["tracking"], first_run: 8).json_at("luminosity") == "0.000000"

    expect release_names(admin) == ["winter-v1", "other", "late", "dark"]
    next = admin.get("/releases?limit=2").text_at("next")
    expect admin.get("/releases?limit=1&after={next}").json_at("items") == "[{published.body}]"
  })
}

test "only a coordinator publishes, and only under a new name" {
  with_server(() => {
    Winter { admin, ann } = published_winter()
    expect publish(ann.client, "winter-v2").status() == 403
    expect publish(anonymous(), "winter-v2").status() == 401
    expect refusal(publish(admin, "winter-v1")) == "409 taken"
    expect refusal(publish(admin, "winter-v1", last_run: 9)) == "409 taken"
    expect refusal(publish(admin, "winter-v2", last_run: 9)) == "409 not_ready"

    cy = add_member(admin, "cy")
    set_role(admin, cy.id, "coordinator")
    expect publish(cy.client, "winter-v2").text_at("published_by.name") == "cy"

    expect admin.get("/releases/spring").status() == 404
    expect admin.get("/releases/Winter").status() == 404
    for path in ["/releases", "/releases/winter-v1"] {
      expect anonymous().get(path).status() == 401
    }
  })
}

test "a mistake in a request gets 400, even if its name is taken" {
  with_server(() => {
    admin = published_winter().admin
    for name in ["Winter", "", "w".repeat(41)] { expect publish(admin, name).status() == 400 }
    mistakes: List<List<Str>> = [[], ["muon"], ["calo", "Calo"], ["tracking,calo"], [""]]
    for subsystems in mistakes {
      expect refusal(publish(admin, "winter-v1", subsystems)) == "400 unknown_subsystem"
    }

    expect refusal(publish(admin, "winter-v1", first_run: 9)) == "400 bad_range"
    for body in [
      `{"subsystems":["calo"],"first_run":6,"last_run":8}`,
      `{"name":"spring","first_run":6,"last_run":8}`,
      `{"name":"spring","subsystems":["calo"],"last_run":8}`,
      `{"name":"spring","subsystems":["calo"],"first_run":6}`,
      `{"name":"spring","subsystems":["calo"],"first_run":6,"last_run":null}`,
      `{"name":"spring","subsystems":["calo"],"first_run":0,"last_run":8}`,
      `{"name":"spring","subsystems":["calo"],"first_run":6,"last_run":8,"luminosity":9}`,
    ] {
      expect admin.post("/releases", body).status() == 400
    }

    expect release_names(admin) == ["winter-v1"]
  })
}

test "a retry gets the first reply, even once the flags have changed" {
  with_server(() => {
    Winter { admin, ann } = published_winter()
    retrying = admin.with_header("idempotency-key", "k")
    expect refusal(publish(retrying, "winter-v2", last_run: 9)) == "409 not_ready"
    first = publish(retrying, "winter-v2")
    expect first.status() == 201
    expect refusal(publish(retrying, "winter-v3")) == "409 key_reused"

    _ = ann.mark(8, "calo", "bad", [(1, 1)])
    again = publish(retrying, "winter-v2")
    expect again.status() == 201 and again.body == first.body
    expect refusal(publish(retrying, "winter-v3")) == "409 key_reused"
    expect refusal(publish(admin.with_header("idempotency-key", "j"), "winter-v2")) == "409 taken"
    expect release_names(admin) == ["winter-v1", "winter-v2"]
  })
}
