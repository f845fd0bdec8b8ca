import server/scenarios { kill, start, wait }
import ./helpers { add_member, try_invite, signed_in, try_join, try_login, with_server }

with scenarios

test "the admin signs in, but not with another password" {
  with_server(() => {
    expect try_login("admin", "admin's password").text_at("name") == "admin"
    expect try_login("admin", "another password").status() == 401
    expect try_login("nobody", "admin's password").status() == 401
  })
}

test "an invitation works once, and can't reopen an account" {
  with_server(() => {
    admin = signed_in("admin")
    code = try_invite(admin, "ann").text_at("code")
    expect try_join("not a code", "ann's password").status() == 403
    expect try_join(code, "ann's password").text_at("role") == "member"
    expect try_join(code, "a thief's password").status() == 403
    expect try_invite(admin, "ann").status() == 409
    expect try_login("ann", "ann's password").text_at("has_joined") == "true"
  })
}

test "a sign-in outlasts a restart, and ends at logout or after a day" {
  with_server(() => {
    (ann, admin) = (add_member(signed_in("admin"), "ann").client, signed_in("admin"))
    kill()
    wait(23h)
    start([])
    expect ann.post("/logout", "").status() == 204
    expect ann.post("/logout", "").status() == 401
    expect admin.get("/accounts").status() == 200

    wait(61m)
    expect admin.get("/accounts").status() == 401
  })
}

test "a new password ends the sign-ins at other terminals" {
  with_server(() => {
    (here, there) = (signed_in("admin"), signed_in("admin"))
    wrong = `{"old_password":"a wrong guess","password":"something fresh"}`
    right = `{"old_password":"admin's password","password":"something fresh"}`
    expect here.post("/password", wrong).status() == 403
    expect here.post("/password", right).status() == 200
    expect there.get("/accounts").status() == 401
    expect try_login("admin", "something fresh").status() == 200
  })
}

test "a coordinator manages only accounts of a lower rank" {
  with_server(() => {
    admin = signed_in("admin")
    (ann, bo) = (add_member(admin, "ann"), add_member(admin, "bo"))
    expect try_invite(ann.client, "cy").status() == 403
    expect admin.put("/accounts/{ann.id}/role", `{"role":"coordinator"}`).status() == 204
    expect ann.client.put("/accounts/{bo.id}/role", `{"role":"admin"}`).status() == 403

    expect ann.client.post("/accounts/{bo.id}/disable", "").status() == 204
    expect bo.client.post("/logout", "").status() == 401
    expect try_login("bo", "bo's password").status() == 403
    expect ann.client.post("/accounts/{bo.id}/enable", "").status() == 204
    expect try_login("bo", "bo's password").status() == 200

    first = ann.client.get("/accounts?limit=1")
    expect ann.client.post("/accounts/{first.text_at("items.0.id")}/disable", "").status() == 403
    expect ann.client.get("/accounts?after={first.text_at("next")}").int_at("items.size") == 2
  })
}
