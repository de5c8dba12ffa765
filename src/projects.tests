import server/scenarios { anonymous }
import ./main { logged_in, named, with_server }

with scenarios

test "only someone who has logged in can add a project" {
  with_server(() => {
    expect anonymous().post("/projects", named("alu")).status() == 401
    expect logged_in("admin").post("/projects", named("")).status() == 400

    added = logged_in("admin").post("/projects", named("alu"))
    expect added.status() == 201 and added.text_at("name") == "alu"
  })
}
