// What the scenes share. A scene runs the real server beside an empty database, on a simulated
// network and clock.

import json
import server/db { Schema }
import server/scenarios { Reply, TestClient, anonymous, as_user }
import server/test_db
import ./database
import ./main

pub fn with_server(scene: fn()) {
  settings = ["ADMIN_NAME=admin", "ADMIN_PASSWORD=admin's password"]
  test_db.run(main.main, database.Migrations.steps, settings: settings, scene)
}

pub fn try_login(name: Str, password: Str) -> Reply {
  anonymous().post("/login", json.object().put("name", name).put("password", password).finish())
}

pub fn signed_in(name: Str) -> TestClient {
  as_user(name).with_login(try_login(name, "{name}'s password"))
}

pub data Person { id: Text, client: TestClient }

pub fn try_invite(admin: TestClient, name: Str) -> Reply {
  admin.post("/invitations", json.object().put("name", name).finish())
}

pub fn try_join(code: Str, password: Str) -> Reply {
  anonymous().post("/join", json.object().put("code", code).put("password", password).finish())
}

// Returns a new member, who is signed in.
pub fn add_member(admin: TestClient, name: Str) -> Person {
  id = try_join(try_invite(admin, name).text_at("code"), "{name}'s password").text_at("id")
  Person { id, client: signed_in(name) }
}

pub fn add_subsystem(admin: TestClient, name: Str) -> Reply {
  admin.post("/subsystems", json.object().put("name", name).finish())
}
