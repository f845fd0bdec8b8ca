// What the scenes share. A scene runs the real server beside an empty database, on a simulated
// network and clock. rooms.tests has the data that most of them start from.

import json
import server/db { Schema }
import server/scenarios { Reply, TestClient, anonymous, as_user }
import server/test_db
import ./database
import ./intervals { Interval }
import ./main

pub fn with_server(scene: fn()) {
  settings = ["ADMIN_NAME=admin", "ADMIN_PASSWORD=admin's password"]
  test_db.run(main.main, database.Migrations.steps, settings: settings, scene)
}

pub fn try_login(name: Str, password: Str) -> Reply {
  anonymous().post("/login", json.object().put("name", name).put("password", password).finish())
}

pub fn signed_in(name: Str) -> TestClient {
  as_user(name).with_login(try_login(name, "{name}'s password"))
}

// An account, and a client that's signed in to it.
pub data User { id: Text, client: TestClient }

// Returns the same person, whose requests now have this idempotency key.
pub fn User.with_key(self, key: Str) -> User {
  User { id: @id, client: @client.with_header("idempotency-key", key) }
}

pub fn try_invite(admin: TestClient, name: Str) -> Reply {
  admin.post("/invitations", json.object().put("name", name).finish())
}

pub fn try_join(code: Str, password: Str) -> Reply {
  anonymous().post("/join", json.object().put("code", code).put("password", password).finish())
}

// Returns a new member, who is signed in.
pub fn add_member(admin: TestClient, name: Str) -> User {
  id = try_join(try_invite(admin, name).text_at("code"), "{name}'s password").text_at("id")
  User { id, client: signed_in(name) }
}

pub fn try_set_role(staff: TestClient, id: Str, role: Str) -> Reply {
  staff.put("/accounts/{id}/role", json.object().put("role", role).finish())
}

pub fn set_role(admin: TestClient, id: Str, role: Str) {
  expect try_set_role(admin, id, role).status() == 204
}

// Returns a new coordinator, who is signed in.
pub fn add_coordinator(admin: TestClient, name: Str) -> User {
  person = add_member(admin, name)
  set_role(admin, person.id, "coordinator")
  person
}

pub fn add_subsystem(admin: TestClient, name: Str) -> Reply {
  admin.post("/subsystems", json.object().put("name", name).finish())
}

pub fn add_to_crew(admin: TestClient, id: Str, subsystem: Str) {
  expect admin.put("/subsystems/{subsystem}/crew/{id}", "").status() == 204
}

// Returns a new member of these subsystems' crews, who is signed in.
pub fn add_shifter(admin: TestClient, name: Str, subsystems: [Str]) -> User {
  shifter = add_member(admin, name)
  for subsystem in subsystems { add_to_crew(admin, shifter.id, subsystem) }
  shifter
}

// Returns the JSON of a list of intervals, each given as its first and last block.
pub fn stretches(pairs: [(Int, Int)]) -> Text {
  json.encode(pairs.map(((first, last)) => Interval { first, last }))
}

pub fn User.mark(
  self,
  run: Int,
  subsystem: Str,
  verdict: Str,
  pairs: [(Int, Int)],
  revision: Int? = none,
) -> Reply {
  var verdicts = json.object().put(verdict, pairs.map(((first, last)) => Interval { first, last }))
  if revision is some(seen) { verdicts = verdicts.put("revision", seen) }
  body = json.object().object("flags", json.object().object(subsystem, verdicts))
  @client.patch("/runs/{run}/flags", body.finish())
}

pub fn User.sign_off(self, run: Int, subsystem: Str, revision: Int) -> Reply {
  body = json.object().put("subsystem", subsystem).put("revision", revision)
  @client.post("/runs/{run}/sign-offs", body.finish())
}

// Signs the subsystem's flags as they now are.
pub fn User.sign_latest(self, run: Int, subsystem: Str) {
  revision = @client.get("/runs/{run}/flags/{subsystem}").int_at("revision")
  expect @sign_off(run, subsystem, revision).status() == 201
}

// Asks to publish the list of tracking and calo for runs 6 to 8, unless it's told otherwise.
pub fn publish(
  client: TestClient,
  name: Str,
  subsystems: [Str] = ["tracking", "calo"],
  first_run: Int = 6,
  last_run: Int = 8,
) -> Reply {
  body = json.object().put("name", name).put("subsystems", subsystems)
  client.post("/releases", body.put("first_run", first_run).put("last_run", last_run).finish())
}

pub fn release_names(reader: TestClient) -> List<Text> {
  page = reader.get("/releases")
  List.filled_by(page.int_at("items.size"), i => page.text_at("items.{i}.name"))
}

// Returns a refusal as "409 taken".
pub fn refusal(reply: Reply) -> Text { "{reply.status()} {reply.text_at("code")}" }

pub data Timed { reply: Reply, took: Duration }

pub fn timed(call: fn() -> Reply) -> Timed {
  began = Clock.now()
  reply = call()
  Timed { reply, took: Clock.now() - began }
}
