import json
import net
import tasks
import server/scenarios {
  Reply, TestClient, as_user, checkpoint, kill, main_host, run_command, start, start_command,
  becomes_true, anonymous,
}
import ./helpers {
  User, add_coordinator, add_shifter, add_subsystem, set_role, signed_in, try_invite, try_join,
  try_login, try_set_role, with_server,
}
import ./other_program

with scenarios

// Eve is an admin on the tracking crew, and has signed blocks 1 and 2 of run 7 as good. She has
// invited "spare" and kept its code, and an earlier version let her make it an admin.
data Lab { admin: User, eve: User, spare_id: Text, spare_code: Text }

fn with_lab(scene: fn(Lab)) {
  with_server(() => {
    login = try_login("admin", "admin's password")
    admin = as_user("admin").with_login(login)
    expect add_subsystem(admin, "tracking").status() == 201
    expect admin.put("/runs/7", `{"blocks":[1.5,1.25,1.2]}`).status() == 204

    eve = add_shifter(admin, "eve", ["tracking"])
    set_role(admin, eve.id, "admin")
    expect eve.mark(7, "tracking", "good", [(1, 2)]).status() == 204
    expect eve.sign_off(7, "tracking", 1).status() == 201
    spare = try_invite(eve.client, "spare")
    expect other_program.execute("update st_member set role = 2 where name = 'spare'") == 1

    scene(Lab {
      admin: User { id: login.text_at("id"), client: admin },
      eve,
      spare_id: spare.text_at("id"),
      spare_code: spare.text_at("code"),
    })
  })
}

data Listed { name: Text, role: Text, is_disabled: Bool }
data Listing is json.Json { items: List<Listed> }

// Returns each account as "eve: disabled member", in the order that they were added.
fn standings(staff: TestClient) -> List<Text> {
  json.decode<Listing>(staff.get("/accounts").body).items.map(account => {
    "{account.name}: {if account.is_disabled { "disabled " } else { "" }}{account.role}"
  })
}

test "a removed admin is shut out, and what they flagged and signed stays" {
  with_lab(lab => {
    admin = lab.admin.client
    paths = [
      "/runs/7/sign-offs", "/runs/7/flags/tracking", "/good-runs?subsystems=tracking",
      "/subsystems",
    ]
    before = paths.map(path => admin.get(path).body)
    start(["REMOVE_ADMINS={lab.eve.id}"])

    expect lab.eve.client.get("/runs").status() == 401
    expect try_login("eve", "eve's password").status() == 403
    expect try_join(lab.spare_code, "eve's way back").status() == 403
    expect standings(admin) == ["admin: admin", "eve: disabled member", "spare: admin"]

    expect paths.map(path => admin.get(path).body) == before
    expect admin.get("/runs/7/sign-offs").contains(`"eve"`)
    expect admin.get("/good-runs.csv?subsystems=tracking").body.lines()[1..] == ["7,1,2,2.750000"]
  })
}

test "enabling a removed admin gives back no role, sign-in or code, and outlasts the setting" {
  with_lab(lab => {
    start(["REMOVE_ADMINS={lab.eve.id}"])
    expect lab.admin.client.post("/accounts/{lab.eve.id}/enable", "").status() == 204
    expect lab.eve.client.get("/runs").status() == 401
    expect try_join(lab.spare_code, "eve's way back").status() == 403

    eve = User { id: lab.eve.id, client: signed_in("eve") }
    expect eve.client.put("/runs/7", `{"blocks":[9,9,9]}`).status() == 403
    expect eve.mark(7, "tracking", "good", [(3, 3)]).status() == 204

    start(["REMOVE_ADMINS={eve.id}"])
    expect standings(lab.admin.client) == ["admin: admin", "eve: member", "spare: admin"]
    expect eve.client.get("/runs").status() == 200
  })
}

test "an admin who hasn't joined can be removed, and their own code ends for good" {
  with_lab(lab => {
    admin = lab.admin.client
    start(["REMOVE_ADMINS={lab.spare_id},{lab.spare_id}"])
    expect standings(admin) == ["admin: admin", "eve: admin", "spare: disabled member"]
    expect try_join(lab.spare_code, "spare's password").status() == 403

    expect admin.post("/accounts/{lab.spare_id}/enable", "").status() == 204
    expect try_join(lab.spare_code, "spare's password").status() == 403
    expect try_join(try_invite(admin, "spare").text_at("code"), "spare's password").text_at("role")
      == "member"
  })
}

test "an admin who hasn't joined stays one, and a coordinator can't get a code for them" {
  with_lab(lab => {
    ann = add_coordinator(lab.admin.client, "ann")
    start([])
    expect try_invite(ann.client, "spare").status() == 403
    expect try_set_role(lab.admin.client, lab.spare_id, "admin").status() == 403
    expect try_join(lab.spare_code, "spare's password").text_at("role") == "admin"
  })
}

test "a listed coordinator keeps their role, sign-in and codes" {
  with_lab(lab => {
    ann = add_coordinator(lab.admin.client, "ann")
    code = try_invite(ann.client, "bo").text_at("code")
    start(["REMOVE_ADMINS={ann.id},{lab.eve.id}"])

    expect standings(ann.client)
      == ["admin: admin", "eve: disabled member", "spare: admin", "ann: coordinator", "bo: member"]
    expect try_join(code, "bo's password").status() == 200
  })
}

test "an item that isn't an account's id stops the server, and nobody is removed or added" {
  with_lab(lab => {
    kill()
    id = lab.eve.id
    for (listed, wrong) in [
      ("{id},nobody", "nobody"),
      ("nobody,{id}", "nobody"),
      ("eve", "eve"),
      ("{id},", ""),
      (" {id}", " {id}"),
    ] {
      refused = run_command("REMOVE_ADMINS='{listed}' ADMIN_NAME=fresh")
      expect refused.exit_code == 2
      expect refused.stderr.contains("REMOVE_ADMINS: \"{wrong}\" isn't the id of an account")
    }

    start([])
    expect standings(lab.eve.client) == ["admin: admin", "eve: admin", "spare: admin"]
    expect try_join(lab.spare_code, "spare's password").status() == 200
  })
}

test "every admin can be replaced in one start, and the old ADMIN_NAME brings nobody back" {
  with_lab(lab => {
    start([
      "REMOVE_ADMINS={lab.admin.id},{lab.eve.id},{lab.spare_id}",
      "ADMIN_NAME=fresh",
      "ADMIN_PASSWORD=fresh's password",
    ])
    fresh = signed_in("fresh")
    replaced: List<Text> = [
      "admin: disabled member",
      "eve: disabled member",
      "spare: disabled member",
      "fresh: admin",
    ]
    expect standings(fresh) == replaced

    start(["REMOVE_ADMINS=", "ADMIN_NAME=admin", "ADMIN_PASSWORD=admin's password"])
    expect try_login("admin", "admin's password").status() == 403
    expect standings(fresh) == replaced
  })
}

test "the last admin can be removed while ADMIN_NAME still names them" {
  with_server(() => {
    start(["REMOVE_ADMINS={try_login("admin", "admin's password").text_at("id")}"])
    expect try_login("admin", "admin's password").status() == 403

    start(["ADMIN_NAME=fresh", "ADMIN_PASSWORD=fresh's password"])
    expect standings(signed_in("fresh")) == ["admin: disabled member", "fresh: admin"]
  })
}

test "an empty setting removes nobody, and nor can a route" {
  with_lab(lab => {
    start(["REMOVE_ADMINS="])
    for caller in [lab.admin.client, lab.eve.client] {
      expect caller.post("/accounts/{lab.eve.id}/disable", "").status() == 403
      expect caller.put("/accounts/{lab.eve.id}/role", `{"role":"member"}`).status() == 403
    }

    expect standings(lab.eve.client) == ["admin: admin", "eve: admin", "spare: admin"]
  })
}

// ## Beside a copy that's running

// Returns a client of the new copy, once it answers.
fn start_copy(port: net.Port, removed: Str) -> TestClient {
  main_host().start_service("PORT={port} REMOVE_ADMINS={removed}")
  client = anonymous().with_port(port)
  expect client.get("/healthz").status() == 200
  client
}

test "once another copy answers, the admin that it removed is shut out of the first too" {
  with_lab(lab => {
    expect lab.eve.client.get("/runs").status() == 200
    _ = start_copy(9001, lab.eve.id)
    expect lab.eve.client.get("/runs").status() == 401
    expect try_login("eve", "eve's password").status() == 403
    expect try_join(lab.spare_code, "eve's way back").status() == 403
  })
}

test "copies that start together with the same setting all serve" {
  set_time_limit(5m)
  with_lab(lab => {
    orders = ["{lab.eve.id},{lab.spare_id}", "{lab.spare_id},{lab.eve.id}"]
    since = checkpoint()
    _ = simulate(
      only: [],
      () => tasks.map_index(2, i => start_copy(if i == 0 { 9001 } else { 9002 }, orders[i])),
    )
    expect since.exit_codes() == []
    expect standings(lab.admin.client)
      == ["admin: admin", "eve: disabled member", "spare: disabled member"]
  })
}

type Escape = invite | log_in | change_password

// Tries one way to keep a foothold again and again, and returns the replies before the refusal.
fn Escape.repeat_until_refused(self, eve: User) -> List<Reply> {
  var replies = List<Reply>(), client = copy eve.client
  loop {
    reply = match self {
      :invite => try_invite(client, "guest-{replies.size}")
      :log_in => try_login("eve", "eve's password")
      :change_password =>
        client.post("/password", `{"old_password":"eve's password","password":"eve's password"}`)
    }

    if reply.status() >= 400 {
      expect reply.status() is 401 | 403
      return replies
    }

    if self == :change_password { client = as_user("eve").with_login(reply) }
    replies.push(reply)
  }
}

test "a code or a token that an admin gets while they're being removed ends too" {
  set_time_limit(5m)
  escape = each(Escape.all)
  with_lab(lab => {
    (_, replies) = simulate(
      only: [],
      () => tasks.all(
        () => start_copy(9001, lab.eve.id),
        () => escape.repeat_until_refused(lab.eve),
      ),
    )

    expect lab.admin.client.post("/accounts/{lab.eve.id}/enable", "").status() == 204
    for reply in replies {
      if escape == :invite {
        expect try_join(reply.text_at("code"), "eve's way back").status() == 403
      } else {
        expect as_user("eve").with_login(reply).get("/runs").status() == 401
      }
    }
  })
}

test "whatever fails during the start, a server that's serving has removed them" {
  set_time_limit(5m)
  with_lab(lab => {
    simulate(() => start(["REMOVE_ADMINS={lab.eve.id},{lab.spare_id}"]))
    expect standings(lab.admin.client)
      == ["admin: admin", "eve: disabled member", "spare: disabled member"]

    for id in [lab.eve.id, lab.spare_id] {
      expect lab.admin.client.post("/accounts/{id}/enable", "").status() == 204
    }

    expect lab.eve.client.get("/runs").status() == 401
    expect try_join(lab.spare_code, "eve's way back").status() == 403
  })
}
