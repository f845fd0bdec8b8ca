// Details that clients rely on, and that a rename or a move could change without anyone noticing:
// field names, the words of refusals, cursors, and the replies that are kept for retries.

import json
import server/scenarios { Reply, TestClient, start }
import ./helpers { add_subsystem, add_to_crew, publish, refusal, stretches, with_server }
import ./rooms { ControlRoom, control_room }

with scenarios

// Ann is on calo's crew too. Run 7 has blocks of 1, 2, 4 and 8, and she has marked 1 to 3 good for
// calo, at revision 1. Three more subsystems have names that a dictionary would sort differently.
fn room_with_unsigned_run() -> ControlRoom {
  room = control_room("[1,2,4,8]")
  for name in ["mu_b", "mu2", "mu-z"] { expect add_subsystem(room.admin, name).status() == 201 }
  add_to_crew(room.admin, room.ann.id, "calo")
  expect room.ann.mark(7, "calo", "good", [(1, 3)]).status() == 204
  room
}

// Follows `next` from a path that has a query.
fn pages_of(reader: TestClient, path: Str) -> List<Reply> {
  var pages: List<Reply> = [reader.get(path)]
  while pages[pages.size - 1].contains(`"next":"`) {
    pages.push(reader.get("{path}&after={pages[pages.size - 1].text_at("next")}"))
  }

  pages
}

test "an unknown field of a query is refused first, with the fields that its route takes" {
  with_server(() => {
    reader = room_with_unsigned_run().ann.client
    of_study = "A study has only subsystems, first_run and last_run."
    of_open_flags = "Open flags take only subsystems, first_run, last_run, after and limit."
    of_release = "A release has its own subsystems and runs, and takes no query."
    for (path, words) in [
      ("/good-runs?subsystems=calo&limit=5", of_study),
      ("/good-runs.csv?subsystems=calo&limit=5", of_study),
      ("/open-flags?subsystems=nope&run=7", of_open_flags),
      ("/releases/nope/changes?limit=5", of_release),
    ] {
      reply = reader.get(path)
      expect refusal(reply) == "400 unknown_field" and reply.contains(words)
    }

    expect reader.get("/open-flags?subsystems=calo&limit=5").status() == 200
  })
}

test "open flags and lists both sort subsystems by their bytes" {
  with_server(() => {
    reader = room_with_unsigned_run().ann.client
    pages = pages_of(reader, "/open-flags?subsystems=mu_b,mu2,mu-z&limit=1")
    expect pages.map(page => page.text_at("items.0.subsystem")) == ["mu-z", "mu2", "mu_b"]
    expect pages.all(page => page.json_at("items.0.unmarked") == stretches([(1, 4)]))
    expect reader.get("/good-runs?subsystems=mu_b,mu2,mu-z").body
      == `{"subsystems":["mu-z","mu2","mu_b"],"luminosity":0.000000,"runs":[]}`
  })
}

test "a request with no flags is checked like any other, and changes nothing" {
  with_server(() => {
    ControlRoom { admin, ann, .. } = room_with_unsigned_run()
    expect ann.client.patch("/runs/7/flags", `{"flags":{}}`).status() == 204
    expect refusal(admin.patch("/runs/7/flags", `{"flags":{}}`)) == "403 not_on_crew"
    expect ann.client.patch("/runs/99/flags", `{"flags":{}}`).status() == 404
    expect ann.client.patch("/runs/7/flags", `{"flags":{"calo":{"revision":1}}}`).status() == 204
    expect ann.client.patch("/runs/7/flags", `{"flags":{"calo":{"seen":1}}}`).status() == 400
    expect admin.get("/runs/7/flags/calo").int_at("revision") == 1
  })
}

test "a key is used up by flags that are saved, and not by a refusal" {
  with_server(() => {
    ControlRoom { admin, ann, .. } = room_with_unsigned_run()
    retrying = ann.with_key("k")
    expect refusal(retrying.mark(7, "calo", "bad", [(2, 2)], revision: 0)) == "409 revised"
    expect admin.put("/runs/7", `{"blocks":[1,2,5]}`).status() == 204
    expect retrying.mark(7, "calo", "bad", [(2, 2)], revision: 1).status() == 204
    expect refusal(retrying.mark(7, "calo", "bad", [(1, 1)], revision: 2)) == "409 key_reused"
    expect admin.get("/runs/7/flags/calo").int_at("revision") == 2
    expect admin.get("/good-runs?subsystems=calo").json_at("luminosity") == "6.000000"
  })
}

test "sign-offs are listed as they were made, and a person is always shown as an id and a name" {
  with_server(() => {
    ControlRoom { admin, ann, .. } = room_with_unsigned_run()
    first = ann.sign_off(7, "calo", 1)
    expect ann.mark(7, "calo", "bad", [(3, 4)]).status() == 204
    second = ann.sign_off(7, "calo", 2)
    expect first.json_at("flags") == `{"good":[{"first":1,"last":3}],"bad":[]}`
    expect second.json_at("flags") == `{"good":[],"bad":[{"first":3,"last":4}]}`
    expect pages_of(admin, "/runs/7/sign-offs?limit=1").map(page => page.json_at("items"))
      == ["[{first.body}]", "[{second.body}]"]

    published = publish(admin, "v1", ["calo"], 7, 7)
    expect published.json_at("luminosity") == "3.000000"
    admin_id = admin.get("/accounts").text_at("items.0.id")
    expect published.json_at("published_by")
      == json.object().put("id", admin_id).put("name", "admin").finish()

    shown = json.object().put("id", ann.id).put("name", "ann").finish()
    expect first.json_at("signed_by") == shown and second.json_at("signed_by") == shown
    expect admin.get("/subsystems").json_at("items.0.crew.0") == shown
  })
}

// Flags, signs and publishes, each with a key. Returns each reply's status and body.
fn send_with_keys(room: ControlRoom) -> List<(Int, Text)> {
  [
    room.ann.with_key("flag").mark(7, "calo", "bad", [(4, 4)], revision: 1),
    room.ann.with_key("sign").sign_off(7, "calo", 2),
    publish(room.admin.with_header("idempotency-key", "publish"), "v1", ["calo"], 7, 7),
  ].map(reply => (reply.status(), copy reply.body))
}

test "tokens, keys and cursors outlast a restart" {
  with_server(() => {
    room = room_with_unsigned_run()
    first_replies = send_with_keys(room)
    expect first_replies.map(((status, _)) => status) == [204, 201, 201]
    path = "/open-flags?subsystems=mu2,mu_b&limit=1"
    next = room.ann.client.get(path).text_at("next")

    start([])
    expect send_with_keys(room) == first_replies
    expect room.admin.get("/releases/v1/good-runs.csv").body.lines()[1..] == ["7,1,3,7.000000"]
    expect room.ann.client.get("{path}&after={next}").text_at("items.0.subsystem") == "mu_b"
  })
}
