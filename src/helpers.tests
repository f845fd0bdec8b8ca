// What the scenes share. A scene runs the real server beside an empty database, on a simulated
// network and clock.

import json
import server/db { Schema }
import server/scenarios { Reply, TestClient, anonymous, as_user }
import server/test_db
import ./database
import ./intervals { Interval }
import ./main

pub fn with_server(scene: fn()) {
  settings = ["ADMIN_NAME=admin", "ADMIN_PASSWORD=admin's password"]
  test_db.run(main.main, database.Migrations.steps, settings: settings, scene)
}

pub fn try_login(name: Str, password: Str) -> Reply {
  anonymous().post("/login", json.object().put("name", name).put("password", password).finish())
}

pub fn signed_in(name: Str) -> TestClient {
  as_user(name).with_login(try_login(name, "{name}'s password"))
}

pub data Person { id: Text, client: TestClient }

pub fn try_invite(admin: TestClient, name: Str) -> Reply {
  admin.post("/invitations", json.object().put("name", name).finish())
}

pub fn try_join(code: Str, password: Str) -> Reply {
  anonymous().post("/join", json.object().put("code", code).put("password", password).finish())
}

// Returns a new member, who is signed in.
pub fn add_member(admin: TestClient, name: Str) -> Person {
  id = try_join(try_invite(admin, name).text_at("code"), "{name}'s password").text_at("id")
  Person { id, client: signed_in(name) }
}

pub fn try_set_role(staff: TestClient, id: Str, role: Str) -> Reply {
  staff.put("/accounts/{id}/role", json.object().put("role", role).finish())
}

pub fn set_role(admin: TestClient, id: Str, role: Str) {
  expect try_set_role(admin, id, role).status() == 204
}

pub fn add_subsystem(admin: TestClient, name: Str) -> Reply {
  admin.post("/subsystems", json.object().put("name", name).finish())
}

// Returns a new member of these subsystems' crews, who is signed in.
pub fn add_shifter(admin: TestClient, name: Str, subsystems: [Str]) -> Person {
  shifter = add_member(admin, name)
  for subsystem in subsystems {
    expect admin.put("/subsystems/{subsystem}/crew/{shifter.id}", "").status() == 204
  }

  shifter
}

// Ann is on the crew of tracking, and Bo on those of tracking and calo.
pub data ControlRoom { admin: TestClient, ann: Person, bo: Person }

// Run 7 has eight blocks, and each delivered twice as much as the last, so a total tells which
// blocks are in it.
pub fn control_room() -> ControlRoom {
  admin = signed_in("admin")
  for name in ["tracking", "calo", "muon"] { expect add_subsystem(admin, name).status() == 201 }
  expect admin.put("/runs/7", `{"blocks":[1,2,4,8,16,32,64,128]}`).status() == 204
  ControlRoom {
    ann: add_shifter(admin, "ann", ["tracking"]),
    bo: add_shifter(admin, "bo", ["tracking", "calo"]),
    admin,
  }
}

// Returns the JSON of a list of intervals, each given as its first and last block.
pub fn stretches(pairs: [(Int, Int)]) -> Text {
  json.encode(pairs.map(((first, last)) => Interval { first, last }))
}

pub fn Person.mark(
  self,
  run: Int,
  subsystem: Str,
  verdict: Str,
  pairs: [(Int, Int)],
  revision: Int? = none,
) -> Reply {
  var verdicts = json.object().put(verdict, pairs.map(((first, last)) => Interval { first, last }))
  if revision is some(seen) { verdicts = verdicts.put("revision", seen) }
  body = json.object().object("flags", json.object().object(subsystem, verdicts))
  @client.patch("/runs/{run}/flags", body.finish())
}

pub fn Person.sign_off(self, run: Int, subsystem: Str, revision: Int) -> Reply {
  body = json.object().put("subsystem", subsystem).put("revision", revision)
  @client.post("/runs/{run}/sign-offs", body.finish())
}

// Signs the subsystem's flags as they now are.
pub fn Person.sign_latest(self, run: Int, subsystem: Str) {
  revision = @client.get("/runs/{run}/flags/{subsystem}").int_at("revision")
  expect @sign_off(run, subsystem, revision).status() == 201
}

// Ann is on the crews of tracking and calo.
pub data Winter { admin: TestClient, ann: Person }

// Calo has yet to mark the last block of run 7, or any of run 8. Tracking has yet to sign run 8.
// Nobody has touched run 9.
pub fn unfinished_winter() -> Winter {
  admin = signed_in("admin")
  for name in ["tracking", "calo"] { expect add_subsystem(admin, name).status() == 201 }
  ann = add_shifter(admin, "ann", ["tracking", "calo"])
  expect admin.put("/runs/7", `{"blocks":[1.5,1.25,1.2,1.1,0.9]}`).status() == 204
  expect admin.put("/runs/8", `{"blocks":[2,3]}`).status() == 204
  expect admin.put("/runs/9", `{"blocks":[1]}`).status() == 204

  _ = ann.mark(7, "tracking", "good", [(1, 5)])
  _ = ann.mark(7, "tracking", "bad", [(3, 3)])
  _ = ann.mark(7, "calo", "good", [(1, 4)])
  for subsystem in ["tracking", "calo"] { ann.sign_latest(7, subsystem) }
  _ = ann.mark(8, "tracking", "good", [(1, 2)])
  Winter { admin, ann }
}

// Asks to publish the list of tracking and calo for runs 6 to 8, unless it's told otherwise.
pub fn publish(
  client: TestClient,
  name: Str,
  subsystems: [Str] = ["tracking", "calo"],
  first_run: Int = 6,
  last_run: Int = 8,
) -> Reply {
  body = json.object().put("name", name).put("subsystems", subsystems)
  client.post("/releases", body.put("first_run", first_run).put("last_run", last_run).finish())
}

// Runs 7 and 8 are marked and signed, and published as winter-v1.
pub fn published_winter() -> Winter {
  winter = unfinished_winter()
  _ = winter.ann.mark(7, "calo", "bad", [(5, 5)])
  _ = winter.ann.mark(8, "calo", "good", [(1, 2)])
  for (run, subsystem) in [(7, "calo"), (8, "calo"), (8, "tracking")] {
    winter.ann.sign_latest(run, subsystem)
  }

  expect publish(winter.admin, "winter-v1").status() == 201
  winter
}

// Ann is on the crews of tracking and calo.
pub data Spring { admin: TestClient, ann: Person }

// Run 7 has five blocks, of which only the first three are real. Both crews have marked and signed
// those, at revision 1, and calo found block 2 bad.
pub fn too_long_spring() -> Spring {
  admin = signed_in("admin")
  for name in ["tracking", "calo"] { expect add_subsystem(admin, name).status() == 201 }
  ann = add_shifter(admin, "ann", ["tracking", "calo"])
  expect admin.put("/runs/7", `{"blocks":[1.5,1.25,1.2,1.1,0.9]}`).status() == 204

  _ = ann.mark(7, "tracking", "good", [(1, 3)])
  _ = ann.client.patch(
    "/runs/7/flags",
    `{"flags":{"calo":{"good":[{"first":1,"last":3}],"bad":[{"first":2,"last":2}]}}}`,
  )

  for subsystem in ["tracking", "calo"] { expect ann.sign_off(7, subsystem, 1).status() == 201 }
  Spring { admin, ann }
}

// The items of /open-flags when all that both crews have left in run 7 is to mark these blocks.
pub fn left_to_mark(first: Int, last: Int) -> Text {
  rest = `"unmarked":` + stretches([(first, last)]) + `,"unsigned":{"good":[],"bad":[]}}`
  `[{"run":7,"subsystem":"calo",` + rest + `,{"run":7,"subsystem":"tracking",` + rest + "]"
}

pub fn release_names(reader: TestClient) -> List<Text> {
  page = reader.get("/releases")
  List.filled_by(page.int_at("items.size"), i => page.text_at("items.{i}.name"))
}

// Returns a refusal as "409 taken".
pub fn refusal(reply: Reply) -> Text { "{reply.status()} {reply.text_at("code")}" }

pub data Timed { reply: Reply, took: Duration }

pub fn timed(call: fn() -> Reply) -> Timed {
  began = Clock.now()
  reply = call()
  Timed { reply, took: Clock.now() - began }
}
