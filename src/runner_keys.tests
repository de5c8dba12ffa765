import server/scenarios
import ./alu { alu }
import ./main {
  id_of, logged_in, named, new_project, new_runner, password_of, try_new_key, with_server,
}

with scenarios

test "a key takes its maker's password, and is shown only once" {
  with_server(() => {
    ann = logged_in("admin")
    project = new_project(ann, "cpu")
    expect try_new_key(ann, project, "a wrong guess").status() == 403

    key = try_new_key(ann, project, password_of("admin")).text_at("key")
    listed = ann.get("{project}/keys")
    expect listed.int_at("items.size") == 1 and listed.text_at("items.0.scopes.0") == "upload"
    expect key.starts_with("runner_") and not listed.contains(key)
  })
}

test "a key can't do what its maker can, even if that's the admin" {
  with_server(() => {
    ann = logged_in("admin")
    project = new_project(ann, "cpu")
    runner = new_runner(ann, project)
    expect runner.get("{project}/groups").status() == 401
    expect runner.post("{project}/groups", alu).status() == 401
    expect runner.post("/projects", named("mine")).status() == 401
    expect runner.post("/accounts/{id_of("admin")}/disable", "").status() == 401
    expect try_new_key(runner, project, password_of("admin")).status() == 401
  })
}

test "a revoked key is no longer listed" {
  with_server(() => {
    ann = logged_in("admin")
    project = new_project(ann, "cpu")
    key_id = try_new_key(ann, project, password_of("admin")).text_at("id")
    expect ann.delete("{project}/keys/{key_id}").status() == 204
    expect ann.get("{project}/keys").int_at("items.size") == 0
  })
}
