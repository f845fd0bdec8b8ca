import server/scenarios { checkpoint, day, kill, move_clock, start, wait }
import server/test_db
import ./helpers {
  add_coordinator, add_member, signed_in, try_invite, try_join, try_login, try_set_role,
  with_server,
}

with scenarios

test "the admin signs in, but not with another password" {
  with_server(() => {
    expect try_login("admin", "admin's password").text_at("name") == "admin"
    expect try_login("admin", "another password").status() == 401
    expect try_login("nobody", "admin's password").status() == 401
  })
}

test "an invitation works once, and can't reopen an account" {
  with_server(() => {
    admin = signed_in("admin")
    code = try_invite(admin, "ann").text_at("code")
    expect try_join("not a code", "ann's password").status() == 403
    expect try_join(code, "ann's password").text_at("role") == "member"
    expect try_join(code, "a thief's password").status() == 403
    expect try_invite(admin, "ann").status() == 409
    expect try_login("ann", "ann's password").text_at("has_joined") == "true"
  })
}

test "an invitation ends after seven days" {
  with_server(() => {
    admin = signed_in("admin")
    (anns, bos) =
      (try_invite(admin, "ann").text_at("code"), try_invite(admin, "bo").text_at("code"))
    move_clock(7 * day - 1m)
    expect try_join(anns, "ann's password").status() == 200

    move_clock(2m)
    expect try_join(bos, "bo's password").status() == 403
    expect try_login("bo", "bo's password").status() == 401
    expect try_join(try_invite(signed_in("admin"), "bo").text_at("code"), "bo's password").status()
      == 200
  })
}

// Whoever took an account over could sign flags off in its owner's name.
test "an invitation can't take over an account that's in use or disabled" {
  with_server(() => {
    admin = signed_in("admin")
    (replaced, code) =
      (try_invite(admin, "ann").text_at("code"), try_invite(admin, "ann").text_at("code"))
    id = try_join(code, "ann's password").text_at("id")
    expect try_join(replaced, "a thief's password").status() == 403
    expect try_invite(admin, "Ann").status() == 409

    expect admin.post("/accounts/{id}/disable", "").status() == 204
    expect try_invite(admin, "ann").status() == 409
    expect admin.post("/accounts/{id}/enable", "").status() == 204
    expect try_login("ann", "ann's password").text_at("id") == id
  })
}

test "a coordinator who has been shut out can't come back by an invitation that they kept" {
  with_server(() => {
    admin = signed_in("admin")
    ann = add_coordinator(admin, "ann")
    kept = try_invite(ann.client, "spare")
    expect try_set_role(ann.client, kept.text_at("id"), "coordinator").status() == 204

    expect admin.post("/accounts/{ann.id}/disable", "").status() == 204
    expect try_join(kept.text_at("code"), "ann's way back").status() == 403
    expect try_login("spare", "ann's way back").status() == 401
  })
}

test "a password or an invitation's code is never stored, logged or shown again" {
  with_server(() => {
    admin = signed_in("admin")
    since = checkpoint()
    code = try_invite(admin, "bo").text_at("code")
    token = try_login("admin", "admin's password").text_at("token")
    _ = add_member(admin, "ann")
    (listing, rows) = (admin.get("/accounts"), test_db.read_rows())
    expect rows.any(row => row.value.contains("ann"))
    for secret in [code, token, "ann's password"] {
      expect not listing.contains(secret) and not since.was_logged(secret)
      expect not rows.any(row => row.key.contains(secret) or row.value.contains(secret))
    }
  })
}

test "a sign-in outlasts a restart, and ends at logout or after a day" {
  with_server(() => {
    (ann, admin) = (add_member(signed_in("admin"), "ann").client, signed_in("admin"))
    kill()
    wait(23h)
    start([])
    expect ann.post("/logout", "").status() == 204
    expect ann.post("/logout", "").status() == 401
    expect admin.get("/accounts").status() == 200

    wait(61m)
    expect admin.get("/accounts").status() == 401
  })
}

test "a batch of jobs that each sign in doesn't end the account's other sign-ins" {
  set_time_limit(5m)
  with_server(() => {
    terminal = signed_in("admin")
    jobs = List.filled_by(100, _ => signed_in("admin"))
    expect terminal.get("/runs").status() == 200
    for job in jobs { expect job.get("/runs").status() == 200 }
  })
}

test "a new password ends the sign-ins at other terminals" {
  with_server(() => {
    (here, there) = (signed_in("admin"), signed_in("admin"))
    wrong = `{"old_password":"a wrong guess","password":"something fresh"}`
    right = `{"old_password":"admin's password","password":"something fresh"}`
    expect here.post("/password", wrong).status() == 403
    expect here.post("/password", right).status() == 200
    expect there.get("/accounts").status() == 401
    expect try_login("admin", "something fresh").status() == 200
  })
}

test "a coordinator manages only accounts of a lower rank" {
  with_server(() => {
    admin = signed_in("admin")
    (ann, bo) = (add_member(admin, "ann"), add_member(admin, "bo"))
    expect try_invite(ann.client, "cy").status() == 403
    expect try_set_role(admin, ann.id, "coordinator").status() == 204
    expect ann.client.put("/accounts/{bo.id}/role", `{"role":"admin"}`).status() == 403

    expect ann.client.post("/accounts/{bo.id}/disable", "").status() == 204
    expect bo.client.post("/logout", "").status() == 401
    expect try_login("bo", "bo's password").status() == 403
    expect ann.client.post("/accounts/{bo.id}/enable", "").status() == 204
    expect try_login("bo", "bo's password").status() == 200

    first = ann.client.get("/accounts?limit=1")
    expect ann.client.post("/accounts/{first.text_at("items.0.id")}/disable", "").status() == 403
    expect ann.client.get("/accounts?after={first.text_at("next")}").int_at("items.size") == 2
  })
}
