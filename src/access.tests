import server/access_test { Customer }
import server/scenarios { Reply }
import server/test_db
import server/two_worlds
import ./alu { alu_named, gated, on_falling_edges, pruned, trace_of }
import ./main { Bench, add_engineer, id_of, logged_in, new_bench, new_group, with_server }

with scenarios

// The test makes up a rule's `when` with the key "a", and lists one bin there and then two. That's
// only valid in a group that has such a signal.
fn with_signal_a(name: Str) -> Text {
  pruned
    .replace("pruned", "second group of {name}")
    .replace("top.op", "a")
    .replace(`["div"]`, `["div", "add"]`)
}

fn set_up_team(name: Str) -> Customer {
  bench = new_bench(add_engineer(name))
  Bench { engineer, runner, project, group: _ } = bench
  definition = on_falling_edges(alu_named("group of {name}")).replace("small", "small-{name}")
  group = new_group(engineer, project, definition)
  _ = new_group(engineer, project, with_signal_a(name))
  _ = new_group(
    engineer,
    project,
    gated.replace("gated", "gated group of {name}").replace(`"top.rd"`, `"top.rd", "for_edges": 2`),
  )
  run = bench.run("run of {name}", trace_of([(0, 1)])).int_at("id")
  for view in ["coverage", "cross-bins"] {
    expect engineer.get("{group}/{view}?run={run}").status() == 200
  }

  _ = bench.run("failed run of {name}", trace_of([(3, 1)]))

  leaver = add_engineer("{name}-leaver")
  membership = "{project}/members/{id_of("{name}-leaver")}"
  expect engineer.put(membership, "").status() == 204

  Customer {
    people: [engineer, runner],
    staff: [logged_in("admin")],
    staff_only: ["/accounts/*"],
    refused: [
      (runner, "/* except /projects/:project/runs /login /healthz"),
      (runner, "GET /projects/*"),
    ],
    leavers: [(leaver, engineer.new_request("DELETE", membership, ""))],
  }
}

// This finds each route by itself, including any that's added later, and fails if one team can see
// or change another's project.
test "each route keeps projects apart" {
  set_time_limit(10m)
  access_test.run(
    with_server,
    set_up_team,
    [
      // These pick a page of the caller's own group. The test would take them for ids.
      :shared_input("GET /projects/:project/groups/:group/cross-bins", "after"),
      :shared_input("GET /projects/:project/groups/:group/cross-bins", "limit"),
      // Accounts are the whole company's, and a project may take on any of them.
      :shared_input("PUT /projects/:project/members/:id", "id"),
    ],
    read_rows: test_db.rows,
  )
}

// ## What a count, an order or a refusal could give away

// Each write that two_worlds tried by itself would take two more servers, and minutes in all. The
// scene sends those that take a name.
const writes: [Str] = [
  "POST /login",
  "POST /logout",
  "POST /password",
  "POST /accounts",
  "POST /accounts/:id/disable",
  "POST /projects",
  "PUT /projects/:project/members/:id",
  "DELETE /projects/:project/members/:id",
  "POST /projects/:project/keys",
  "DELETE /projects/:project/keys/:id",
  "POST /projects/:project/groups",
  "POST /projects/:project/groups/:group/retire",
  "POST /projects/:project/runs",
]

fn Bench.add_group_and_run(self, name: Str, trace: Str) -> Reply {
  _ = new_group(@engineer, @project, alu_named(name))
  @run(name, trace)
}

// Both worlds have as many groups and runs, since ids do tell how many there are (NOTES.md).
test "nobody outside a project can tell what its groups and runs are, or how its runs went" {
  set_time_limit(10m)
  two_worlds.run(with_server, worlds => {
    (ann, bo) = (new_bench(add_engineer("ann")), new_bench(logged_in("admin")))
    _ = worlds.secretly_either(
      owner: ann.engineer,
      outsiders: [bo.engineer],
      () => ann.add_group_and_run("fpu", trace_of([(0, 1), (0, 200)])),
      () => ann.add_group_and_run("gpu", trace_of([(3, 1)])),
    )

    // The admin tries one of those names, in Ann's project and in their own.
    expect bo.engineer.post("{ann.project}/groups", alu_named("fpu")).status() == 404
    _ = bo.add_group_and_run("fpu", trace_of([(1, 1)]))
  }, except: writes)
}

test "a key that sends a run again learns only its id, however the run went" {
  with_server(() => {
    bench = new_bench(logged_in("admin"))
    for name, trace in Map.of_pairs([("good", trace_of([(0, 1)])), ("bad", trace_of([(3, 1)]))]) {
      id = bench.run(name, trace).int_at("id")
      again = bench.upload(name, trace)
      expect again.status() == 202 and again.body.trim() == "\{\"id\":{id}}"
    }
  })
}
