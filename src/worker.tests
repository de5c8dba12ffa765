// What becomes of a run that the server fails to evaluate.
import tasks
import server/scenarios { becomes_true, move_clock, wait }
import server/test_db
import ./alu { alu, alu_header, example_trace }
import ./main {
  Bench, abandoned_run, change_database, logged_in, new_bench, new_group, skip_days, with_server,
}

with scenarios

fn Bench.runs_and_samples(self, group: Str, query: Str = "") -> (Int, Int) {
  coverage = @engineer.get("{group}/coverage{query}")
  (coverage.int_at("runs"), coverage.int_at("samples"))
}

test "an abandoned run that's sent eight times at once is counted once, in its new night" {
  with_server(() => {
    bench = new_bench(logged_in("admin"))
    id = abandoned_run(bench, "a", example_trace)
    skip_days(1)

    for reply in tasks.map_index(8, _ => bench.upload("a", example_trace)) {
      expect reply.status() == 202 and reply.body.trim() == "\{\"id\":{id}}"
    }

    run = bench.outcome_of(id)
    expect run.text_at("status") == "accepted" and run.text_at("night") == "2027-03-02"
    expect run.text_at("uploaded_at").starts_with("2027-03-02T")

    expect bench.upload("a", example_trace).int_at("id") == id
    wait(1m)
    expect bench.outcome_of(id).body == run.body
    expect bench.runs_and_samples(bench.group, "?night=2027-03-01") == (0, 0)
    expect bench.runs_and_samples(bench.group, "?night=2027-03-02") == (1, 2)
    expect test_db.rows("select id::text from trace union all select id from st_jobs").is_empty()
  })
}

test "an abandoned run takes only its own trace, and is sampled for the groups then in use" {
  with_server(() => {
    bench = new_bench(logged_in("admin"))
    id = abandoned_run(bench, "a", example_trace)
    expect bench.upload("a", alu_header).status() == 409
    expect bench.outcome_of(id).text_at("status") == "abandoned"

    bench.retire_group()
    redefined = new_group(bench.engineer, bench.project, alu)
    expect bench.run("a", example_trace).int_at("id") == id
    expect bench.runs_and_samples(redefined) == (1, 2)
    expect bench.runs_and_samples(bench.group) == (0, 0)
  })
}

test "an abandoned run gets 20 more tries each time that it's sent" {
  with_server(() => {
    bench = new_bench(logged_in("admin"))

    // A sequence isn't rolled back, so this one counts the tries.
    change_database("create sequence tries")
    change_database(
      "alter table run add constraint any_verdict check (status <> 'accepted' or nextval('tries') < 0)"
    )
    for sendings in 1..=3 {
      _ = abandoned_run(bench, "a", example_trace)
      expect test_db.rows("select last_value from tries") == [[some("{20 * sendings}")]]
    }

    expect bench.runs_and_samples(bench.group) == (0, 0)
  })
}

test "a failed run that's sent again stays as it is, though its group is retired" {
  with_server(() => {
    bench = new_bench(logged_in("admin"))
    trace = alu_header + `#0 0! bHH " b1 # #5 1!`
    run = bench.run("a", trace)
    bench.retire_group()

    again = bench.upload("a", trace)
    expect again.status() == 202 and again.int_at("id") == run.int_at("id")
    expect run.text_at("status") == "failed" and bench.outcome_of(run.int_at("id")).body == run.body
  })
}
