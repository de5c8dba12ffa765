import tasks
import server/scenarios { wait }
import server/test_db
import ./cover { alu }
import ./evaluation { trace_of }
import ./main { change_database, logged_in, new_group, new_bench, skip_days, with_server }

with scenarios

// Describes each night's row as "night runs cross_bins".
fn stored_totals() -> List<Text> {
  test_db.rows(
    "select night || ' ' || runs || ' ' || (counts::json -> 'cross_bins') from total order by night"
  ).map(row => copy (row[0] else panic("it isn't null")))
}

test "runs that end at once are all added, and one that fails or is unreadable adds nothing" {
  with_server(() => {
    bench = new_bench(logged_in("admin"))
    traces = [
      trace_of([(0, 1), (1, 1)]),
      trace_of([(0, 1), (2, 0)]),
      trace_of([(0, 200), (1, 0)]),
      trace_of([(0, 200)]) + "oops",
    ]

    statuses = tasks.map_index(12, n => bench.run("run {n}", traces[n % 4]).text_at("status"))
    expect statuses[..4] == ["accepted", "accepted", "failed", "unreadable"]
    expect stored_totals() == ["2027-02-28 6 [0,6,0,0,3,0,3,0,0,0,0,0]"]
  })
}

test "whatever fails, a run that's sent until it's received is counted once" {
  set_time_limit(10m)
  with_server(() => {
    bench = new_bench(logged_in("admin"))
    traces = [trace_of([(0, 1)]), trace_of([(1, 1)]), trace_of([(0, 200), (3, 1)])]
    simulate(() => {
      _ = tasks.map_index(3, n => bench.upload("run {n}", traces[n]))
      wait(2s)
    })

    for n, trace in traces { _ = bench.run("run {n}", trace) }
    expect stored_totals() == ["2027-02-28 2 [0,1,0,0,1,0,0,0,0,0,0,0]"]
  })
}

test "a run that's evaluated late is added to its own night and to each later one" {
  with_server(() => {
    bench = new_bench(logged_in("admin"))
    _ = bench.run("first", trace_of([(0, 1)]))
    skip_days(1)

    // The database refuses to save this run's outcome until the next night's run is in.
    change_database(
      "alter table run add constraint hold check (name <> 'late' or status = 'queued')"
    )
    late = bench.upload("late", trace_of([(0, 200)])).int_at("id")
    skip_days(1)
    _ = bench.run("last", trace_of([(1, 1)]))
    change_database("alter table run drop constraint hold")

    expect bench.outcome_of(late).text_at("night") == "2027-03-01"
    expect stored_totals() == [
      "2027-02-28 1 [0,1,0,0,0,0,0,0,0,0,0,0]",
      "2027-03-01 2 [0,1,1,0,0,0,0,0,0,0,0,0]",
      "2027-03-02 3 [0,1,1,0,1,0,0,0,0,0,0,0]",
    ]
  })
}

test "a run that can never be saved is abandoned, and adds nothing" {
  with_server(() => {
    bench = new_bench(logged_in("admin"))
    change_database("alter table total add check (false)")
    run = bench.upload("a", trace_of([(0, 1)])).int_at("id")
    wait(4h)
    expect bench.outcome_of(run).text_at("status") == "abandoned"
    expect test_db.rows("select run_id from run_counts").is_empty()
  })
}

test "each group gets its own counts, and only from runs that were uploaded while it was in use" {
  with_server(() => {
    bench = new_bench(logged_in("admin"))
    on_falling = alu.replace(`"alu"`, `"falling", "edge": "falling"`)
    second = new_group(bench.engineer, bench.project, on_falling)

    change_database("alter table run add constraint hold check (status = 'queued')")
    run = bench.upload("a", trace_of([(0, 1), (0, 1), (0, 1)])).int_at("id")
    expect bench.engineer.post("{bench.group}/retire", "").status() == 204
    too_late = new_group(bench.engineer, bench.project, alu)
    change_database("alter table run drop constraint hold")
    _ = bench.outcome_of(run)

    samples = [bench.group, second, too_late].map(
      group => bench.engineer.get("{group}/coverage").int_at("samples")
    )
    expect samples == [3, 2, 0]
  })
}

test "the database itself refuses to judge a run again, or to count one twice or one that failed" {
  with_server(() => {
    bench = new_bench(logged_in("admin"))
    _ = bench.run("accepted", trace_of([(0, 1)]))
    failed = bench.run("failed", trace_of([(3, 1)])).int_at("id")

    expect change_database("update run set status = 'queued'") fails e and e.status == 500
    expect change_database("insert into run_counts select * from run_counts") fails e
      and e.status == 409
    expect change_database(
      "insert into run_counts select project_id, {failed}, group_id, counts from run_counts"
    ) fails e and e.status == 500
  })
}
