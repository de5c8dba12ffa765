import tasks
import server/scenarios { TestClient, anonymous, becomes_true, kill, start, wait }
import server/test_db
import ./alu { example_trace, trace_of }
import ./main {
  Bench, add_engineer, id_of, logged_in, new_bench, new_project, password_of, send_form,
  with_server,
}

with scenarios

test "only a key for the project can upload to it" {
  with_server(() => {
    bench = new_bench(logged_in("admin"))
    other_project = new_project(bench.engineer, "another")
    trace = trace_of([(0, 1)])
    expect Bench { ..copy bench, project: other_project }.upload("a", trace).status() == 404
    expect Bench { ..copy bench, runner: anonymous() }.upload("a", trace).status() == 401
    expect Bench { ..copy bench, runner: bench.engineer }.upload("a", trace).status() == 401
    expect test_db.rows("select id from trace").is_empty()
    expect bench.upload("a", trace).status() == 202
  })
}

test "a key ends when it's revoked, or when its maker leaves the project" {
  with_server(() => {
    (ann, bench) = (add_engineer("ann"), new_bench(add_engineer("bo")))
    expect bench.engineer.put("{bench.project}/members/{id_of("ann")}", "").status() == 204
    expect bench.upload("a", trace_of([])).status() == 202

    key_id = ann.get("{bench.project}/keys").text_at("items.0.id")
    ending = each("keys/{key_id}", "members/{id_of("bo")}")
    expect ann.delete("{bench.project}/{ending}").status() == 204
    expect bench.upload("b", trace_of([])).status() == 401
  })
}

fn change_password(engineer: TestClient) {
  change = json.object()
    .text("old_password", password_of(engineer.name))
    .text("new_password", "known only to {engineer.name}")
    .finish()
  expect engineer.post("/password", change).status() == 200
}

fn disable(engineer: TestClient) {
  expect logged_in("admin").post("/accounts/{id_of(engineer.name)}/disable", "").status() == 204
}

test "a key ends when its maker changes their password or is disabled" {
  with_server(() => {
    bench = new_bench(add_engineer("bo"))
    expect bench.upload("a", trace_of([])).status() == 202
    if each(true, false) { change_password(bench.engineer) } else { disable(bench.engineer) }
    expect bench.upload("b", trace_of([])).status() == 401
  })
}

test "a run that's sent several times at once is one run, and its name can't have another trace" {
  with_server(() => {
    bench = new_bench(logged_in("admin"))
    ids = tasks.map_index(3, _ => bench.upload("a", trace_of([(0, 1)])).int_at("id"))
    expect ids[0] == ids[1] == ids[2]
    expect bench.upload("a", trace_of([(0, 2)])).text_at("code") == "name_taken"
    expect test_db.rows("select id from run").size == 1
  })
}

test "a run's name may have 500 bytes, however many characters that is" {
  with_server(() => {
    bench = new_bench(logged_in("admin"))
    for (letter, most) in [("n", 500), ("é", 250)] {
      expect bench.upload(letter.repeat(most), example_trace).status() == 202
      expect bench.upload(letter.repeat(most + 1), example_trace).status() == 400
    }
  })
}

test "a form that's incomplete or cut short makes no run, and its trace is deleted" {
  with_server(() => {
    bench = new_bench(logged_in("admin"))
    (name, trace) = (multipart.Part.field("name", "a"), multipart.Part.file("trace", "t", "", "#0"))
    expect send_form(bench.runner, bench.project, [name]).status() == 400
    expect send_form(bench.runner, bench.project, [trace]).status() == 400
    expect send_form(bench.runner, bench.project, [name, trace, trace]).status() == 413

    form = multipart.encode([name, trace])
    sender = bench.runner.with_header("content-type", form.content_type)
    cut_short = form.body[..form.body.size - 10]
    expect sender.call_with_bytes("POST", "{bench.project}/runs", cut_short).status() == 400

    kill()
    wait(3h)
    start([])
    expect becomes_true(1m, () => test_db.rows("select id from trace").is_empty())
    expect test_db.rows("select id from run union all select trace_id from trace_chunk").is_empty()
  })
}

test "an upload makes no run if its key is revoked before it ends" {
  with_server(() => {
    bench = new_bench(logged_in("admin"))
    key_id = bench.engineer.get("{bench.project}/keys").text_at("items.0.id")
    slow = Bench { ..copy bench, runner: bench.runner.with_slow_body(10s) }
    (upload, revocation) = tasks.all(
      () => slow.upload("a", trace_of(List.filled(100, (0, 1)))),
      () => {
        wait(5s)
        bench.engineer.delete("{bench.project}/keys/{key_id}")
      },
    )

    expect revocation.status() == 204 and upload.status() == 401
    expect test_db.rows("select id from run").is_empty()
  })
}

test "an upload makes no run if its key's maker loses their access before it ends" {
  with_server(() => {
    bench = new_bench(add_engineer("bo"))
    expect bench.engineer.put("{bench.project}/members/{id_of("admin")}", "").status() == 204
    ending = each("leaves", "changes their password", "is disabled")
    slow = Bench { ..copy bench, runner: bench.runner.with_slow_body(10s) }
    (upload, _) = tasks.all(
      () => slow.upload("a", trace_of(List.filled(100, (0, 1)))),
      () => {
        wait(5s)
        match ending {
          "leaves" =>
            expect bench.engineer.delete("{bench.project}/members/{id_of("bo")}").status() == 204
          "changes their password" => change_password(bench.engineer)
          else => disable(bench.engineer)
        }
      },
    )

    expect upload.status() == 401
    expect test_db.rows("select id from run").is_empty()
  })
}
