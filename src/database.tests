// The database's own rules about the totals, tried with commits that the server never sends.
import json
import sql
import server/scenarios
import server/test_db
import ./alu { alu_named, pruned, tally_of, trace_of }
import ./main {
  Bench, change_database, commit_all, date_of, edge_counts, logged_in, new_bench, set_night,
  with_server,
}
import ./tally { Counts }

with scenarios

// Run a has one sample on night 0, and run b has two on night 2.
fn bench_with_two_nights() -> Bench {
  bench = new_bench(logged_in("admin"), pruned)
  set_night(0)
  _ = bench.run("a", trace_of([(0, 1)]))
  set_night(2)
  _ = bench.run("b", trace_of([(0, 1), (0, 1)]))
  bench
}

fn counts_of(samples: Size, op: u64 = 0, skipped: Int = 0, undecided: Int = 0) -> Text {
  json.encode(Counts { ..tally_of(List.filled(samples, (op, 1))).counts, skipped, undecided })
}

fn save_total(night: Int, runs: Int, counts: Str, last_run: Str = "c") -> Sql {
  """
    insert into total (project_id, group_id, night, runs, counts, last_run)
    select project_id, id, {date_of(night)}::date, {runs}, {counts}, (select id from run where name = {last_run})
    from cover_group
    on conflict (project_id, group_id, night)
    do update set runs = excluded.runs, counts = excluded.counts, last_run = excluded.last_run
    """
}

test "the database refuses a commit that would part a total from its runs' counts" {
  with_server(() => {
    bench = bench_with_two_nights()

    // Run c has four samples on night 1. These four statements add it correctly.
    change_database("""
      insert into run (project_id, name, trace_sha256, night) select id, 'c', '', {date_of(1)}::date from project
      """)
    accept: Sql = """
      update run set status = 'accepted', report = (select report from run where name = 'a') where name = 'c'
      """
    record: Sql = """
      insert into run_counts (project_id, run_id, group_id, counts)
      select project_id, (select id from run where name = 'c'), id, {counts_of(4)} from cover_group
      """
    (own, later) = (save_total(1, 2, counts_of(5)), save_total(2, 3, counts_of(7)))

    wrong: List<(Text, List<Sql>)> = [
      ("accepted_run_has_its_counts", [accept]),
      ("counts_reach_every_night", [accept, record, own]),
      ("counts_reach_every_night", [accept, record, later]),
      ("total_adds_one_run", [accept, record, save_total(1, 1, counts_of(5)), later]),
      ("total_adds_one_run", [accept, record, save_total(1, 2, counts_of(4)), later]),
      ("total_adds_one_run", [accept, record, save_total(1, 2, counts_of(5, op: 1)), later]),
      ("total_adds_one_run", [save_total(3, 3, counts_of(5), last_run: "b")]),
      ("total_adds_one_run", [accept, record, own, save_total(2, 2, counts_of(7))]),
      ("total_adds_one_run", [accept, record, own, save_total(2, 3, counts_of(6))]),
      ("total_adds_one_run", [accept, record, own, save_total(2, 3, counts_of(7, op: 1))]),
      // These add a run to an earlier night, or add one a second time.
      ("total_adds_one_run", [accept, record, own, later, save_total(0, 2, counts_of(5))]),
      ("total_adds_one_run", [accept, record, own, later, save_total(2, 4, counts_of(11))]),
      ("total_adds_one_run", [save_total(2, 3, counts_of(4), last_run: "a")]),
      ("counts_never_change", ["update run_counts set counts = {counts_of(0)}"]),
      ("counts_are_never_deleted", ["delete from run_counts"]),
      ("totals_are_never_deleted", ["delete from total"]),
    ]

    for (rule, statements) in wrong {
      expect commit_all(statements) fails e and e.status == 500 and "{e}".contains(rule)
    }

    commit_all([accept, record, own, later])
    expect bench.coverage("?night={date_of(3)}").int_at("samples") == 7
  })
}

test "the database checks a total's skipped and undecided edges, even if it was saved without them" {
  with_server(() => {
    _ = bench_with_two_nights()
    if each(true, false) { make_counts_old() }

    // Run c has one sample on night 1, and skipped 20 edges and left 30 undecided.
    change_database("""
      insert into run (project_id, name, trace_sha256, night, status)
      select id, 'c', '', {date_of(1)}::date, 'accepted' from project
      """)
    record: Sql = """
      insert into run_counts (project_id, run_id, group_id, counts)
      select project_id, (select id from run where name = 'c'), id, {counts_of(1, 0, 20, 30)} from cover_group
      """
    own = save_total(1, 2, counts_of(2, 0, 20, 30))
    later = save_total(2, 3, counts_of(4, 0, 20, 30))

    for (skipped, undecided) in [(0, 0), (21, 30), (20, 29), (30, 20)] {
      wrong_own = save_total(1, 2, counts_of(2, 0, skipped, undecided))
      wrong_later = save_total(2, 3, counts_of(4, 0, skipped, undecided))
      for statements in [[record, wrong_own, later], [record, own, wrong_later]] {
        expect commit_all(statements) fails e and "{e}".contains("total_adds_one_run")
      }
    }

    commit_all([record, own, later])
  })
}

// Rewrites the counts and the reports as they were saved before there were conditions.
fn make_counts_old() {
  new_fields = `"skipped":0,"undecided":0,`
  commit_all([
    "alter table total disable trigger user",
    "alter table run_counts disable trigger user",
    "alter table run disable trigger user",
    "update total set counts = replace(counts, {new_fields}, '')",
    "update run_counts set counts = replace(counts, {new_fields}, '')",
    "update run set report = replace(report, {new_fields}, '')",
    "alter table total enable trigger user",
    "alter table run_counts enable trigger user",
    "alter table run enable trigger user",
  ])

  expect test_db.rows("""
    select counts from total where counts like '%skipped%'
    union all select counts from run_counts where counts like '%skipped%'
    union all select report from run where report like '%skipped%'
    """)
    .is_empty()
}

test "what was saved before there were conditions shows 0 for the new counts, and gains runs" {
  with_server(() => {
    bench = bench_with_two_nights()
    make_counts_old()
    run = bench.engineer.get("{bench.project}/runs?name=b").int_at("items.0.id")
    expect edge_counts(bench.outcome_of(run), "report.groups.0.") == "2/0/0"
    expect edge_counts(bench.coverage("?run={run}")) == "2/0/0"
    expect bench.coverage().json_at("signals.0.bins.0.cross") == `{"hit":1,"total":2}`
    compared = bench.engineer.get("{bench.group}/comparison")
    expect edge_counts(compared, "before.") == "1/0/0"
    expect edge_counts(compared, "after.") == "3/0/0"

    set_night(each(0, 1, 2, 3))
    expect bench.run("c", trace_of([(0, 1)])).text_at("status") == "accepted"
    expect edge_counts(bench.coverage("?night={date_of(3)}")) == "4/0/0"
  })
}

test "a judged run never changes, and an abandoned one can only be queued again, with its trace" {
  with_server(() => {
    _ = new_bench(logged_in("admin"))
    statuses: List<Text> = ["queued", "accepted", "failed", "unreadable", "abandoned"]
    for was in statuses {
      for becomes in statuses {
        for trace in ["same", "another"] {
          name = "{was} {becomes} {trace}"
          change_database("""
            insert into run (project_id, name, trace_sha256, night, status, report)
            select id, {name}, 'same', current_date, {was}, {`{"groups":[]}`} from project
            """)

          change: Sql = """
            update run set status = {becomes}, trace_sha256 = {trace}, night = night + 1 where name = {name}
            """
          if was == "queued" or name == "abandoned queued same" {
            change_database(change)
          } else {
            expect change_database(change) fails e and e.status == 500 and "{e}".contains("judged")
          }
        }
      }
    }
  })
}

test "a run is added to totals that were saved before those rules" {
  with_server(() => {
    bench = bench_with_two_nights()
    commit_all([
      "alter table total disable trigger user",
      "alter table run_counts disable trigger user",
      "update total set last_run = default",
      "update run_counts set position = 0",
      "alter table total enable trigger user",
      "alter table run_counts enable trigger user",
    ])

    expect commit_all([save_total(2, 3, counts_of(4), last_run: "a")]) fails e and e.status == 500
    set_night(each(0, 1, 2, 3))
    expect bench.run("c", trace_of([(0, 1)])).text_at("status") == "accepted"
    expect bench.coverage("?night={date_of(3)}").int_at("samples") == 4
  })
}

// A rule reads each report as JSON, in which Postgres can't read a NUL. A report names missing
// signals.
test "a signal can't have a NUL in its name, but can have what looks like one" {
  with_server(() => {
    bench = new_bench(logged_in("admin"))
    (path, odd) = ("{bench.project}/groups", alu_named("odd"))
    expect bench.engineer.post(path, odd.replace("top.b", `b\u0000`)).status() == 400
    expect bench.engineer.post(path, odd.replace("top.b", `b\\u0000`)).status() == 201
    expect bench.run("a", trace_of([(0, 1)])).text_at("status") == "accepted"
  })
}
