import server/scenarios
import ./helpers { try_login, with_server }

with scenarios

test "the admin signs in, but not with another password" {
  with_server(() => {
    expect try_login("admin", "admin's password").text_at("name") == "admin"
    expect try_login("admin", "another password").status() == 401
    expect try_login("nobody", "admin's password").status() == 401
  })
}
