import json
import server/scenarios { as_user }
import ./main {
  add_engineer, credentials, id_of, logged_in, named, password_of, try_login, with_server,
}

with scenarios

test "only the admin adds and disables accounts" {
  with_server(() => {
    ann = add_engineer("ann")
    id = id_of("ann")
    expect ann.post("/accounts", credentials("bo", password_of("bo"))).status() == 403
    expect ann.post("/accounts/{id}/disable", "").status() == 403

    expect logged_in("admin").post("/accounts/{id}/disable", "").status() == 204
    expect ann.post("/projects", named("alu")).status() == 401
    expect try_login("ann", password_of("ann")).status() == 403
  })
}

test "a new password or a logout ends a session" {
  with_server(() => {
    ann = add_engineer("ann")
    change = json.object()
      .text("old_password", password_of("ann"))
      .text("new_password", "known only to ann")
      .finish()
    changed = ann.post("/password", change)
    expect changed.status() == 200
    expect ann.post("/projects", named("alu")).status() == 401
    expect try_login("ann", password_of("ann")).status() == 401

    again = as_user("ann").with_login(changed)
    expect again.post("/logout", "").status() == 204
    expect again.post("/projects", named("alu")).status() == 401
  })
}
