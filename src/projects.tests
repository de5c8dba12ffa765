import tasks
import server/scenarios { anonymous }
import ./main { add_engineer, id_of, logged_in, named, new_project, with_server }

with scenarios

test "only someone who has logged in can add a project" {
  with_server(() => {
    expect anonymous().post("/projects", named("alu")).status() == 401
    expect logged_in("admin").post("/projects", named("")).status() == 400

    added = logged_in("admin").post("/projects", named("alu"))
    expect added.status() == 201 and added.text_at("name") == "alu"
  })
}

test "an engineer reaches a project only while they're a member" {
  with_server(() => {
    (ann, bo) = (add_engineer("ann"), add_engineer("bo"))
    project = new_project(ann, "alu")
    membership = "{project}/members/{id_of("bo")}"
    expect bo.get("/projects").int_at("items.size") == 0
    expect bo.put(membership, "").status() == 404
    expect ann.put("{project}/members/nobody", "").status() == 404

    expect ann.put(membership, "").status() == 204
    expect bo.get("/projects").text_at("items.0.name") == "alu"
    expect bo.get("{project}/members").text_at("items.1.name") == "bo"

    expect ann.delete(membership).status() == 204
    expect bo.get("{project}/members").status() == 404
  })
}

test "when a project's two members leave at once, one has to stay" {
  with_server(() => {
    engineers = [add_engineer("ann"), add_engineer("bo")]
    ids = [id_of("ann"), id_of("bo")]
    project = new_project(engineers[0], "alu")
    expect engineers[0].put("{project}/members/{ids[1]}", "").status() == 204

    statuses = tasks.map_index(2, i => engineers[i].delete("{project}/members/{ids[i]}").status())
    expect statuses.sorted() == [204, 409]
  })
}
