import tasks
import server/scenarios { TestClient, becomes_true, kill, start, wait }
import server/test_db
import ./alu { alu, alu_named, alu_when, on_falling_edges, trace_of }
import ./main {
  Bench, abandoned_run, change_database, date_of, logged_in, new_bench, new_group, set_night,
  skip_days, with_server,
}

with scenarios

// Describes each night's row as "night runs cross_bins".
fn stored_totals() -> List<Text> {
  test_db.rows(
    "select night || ' ' || runs || ' ' || (counts::json -> 'cross_bins') from total order by night"
  ).map(row => copy (row[0] else panic("it isn't null")))
}

test "runs that end at once are all added, and one that fails or is unreadable adds nothing" {
  with_server(() => {
    bench = new_bench(logged_in("admin"))
    traces = [
      trace_of([(0, 1), (1, 1)]),
      trace_of([(0, 1), (2, 0)]),
      trace_of([(0, 200), (1, 0)]),
      trace_of([(0, 200)]) + "oops",
    ]

    statuses = tasks.map_index(12, n => bench.run("run {n}", traces[n % 4]).text_at("status"))
    expect statuses[..4] == ["accepted", "accepted", "failed", "unreadable"]
    expect stored_totals() == ["2027-02-28 6 [0,6,0,0,3,0,3,0,0,0,0,0]"]
  })
}

// `replay` names the faults to try. Without it, the simulation searches for some.
fn check_runs_count_once_through_faults(replay: Str = "") {
  with_server(() => {
    bench = new_bench(logged_in("admin"))
    traces = [trace_of([(0, 1)]), trace_of([(1, 1)]), trace_of([(0, 200), (3, 1)])]
    simulate(replay: replay, () => {
      _ = tasks.map_index(3, n => bench.upload("run {n}", traces[n]))
      wait(2s)
    })

    for n, trace in traces { _ = bench.run("run {n}", trace) }
    expect stored_totals() == ["2027-02-28 2 [0,1,0,0,1,0,0,0,0,0,0,0]"]
  })
}

test "whatever fails, a run that's sent until it's received is counted once" {
  set_time_limit(10m)
  check_runs_count_once_through_faults()
}

// A long search of the test above found these faults. The power fails, and then every connection is
// reset while the server looks for its admin.
const reset_at_restart: Str = "random_fault(step, 1), random_fault(step, 7), random_fault(step, 8), order(4033440000), dice(1008360)"

test "the server comes back, though it loses its connection to the database as it starts" {
  check_runs_count_once_through_faults(replay: reset_at_restart)
}

test "a run that's evaluated late is added to its own night and to each later one" {
  with_server(() => {
    bench = new_bench(logged_in("admin"))
    _ = bench.run("first", trace_of([(0, 1)]))
    skip_days(1)

    // The database refuses to save this run's outcome until the next night's run is in.
    change_database(
      "alter table run add constraint hold check (name <> 'late' or status = 'queued')"
    )
    late = bench.upload("late", trace_of([(0, 200)])).int_at("id")
    skip_days(1)
    _ = bench.run("last", trace_of([(1, 1)]))
    change_database("alter table run drop constraint hold")

    expect bench.outcome_of(late).text_at("night") == "2027-03-01"
    expect stored_totals() == [
      "2027-02-28 1 [0,1,0,0,0,0,0,0,0,0,0,0]",
      "2027-03-01 2 [0,1,1,0,0,0,0,0,0,0,0,0]",
      "2027-03-02 3 [0,1,1,0,1,0,0,0,0,0,0,0]",
    ]
  })
}

test "a run that can never be saved is abandoned, and adds nothing" {
  with_server(() => {
    bench = new_bench(logged_in("admin"))
    change_database("alter table total add check (false)")
    run = bench.upload("a", trace_of([(0, 1)])).int_at("id")
    wait(4h)
    expect bench.outcome_of(run).text_at("status") == "abandoned"
    expect test_db.rows("select run_id from run_counts").is_empty()
  })
}

test "whatever fails, an abandoned run that's received again is counted once" {
  set_time_limit(10m)
  with_server(() => {
    (bench, trace) = (new_bench(logged_in("admin")), trace_of([(0, 1)]))
    run = abandoned_run(bench, "a", trace)
    replies = simulate(() => {
      sent = tasks.map_index(2, _ => bench.upload("a", trace))
      wait(2s)
      sent
    })

    if not replies.any(reply => reply.end is :status(202)) {
      expect bench.upload("a", trace).status() == 202
    }

    expect bench.outcome_of(run).text_at("status") == "accepted"
    expect stored_totals() == ["2027-03-01 1 [0,1,0,0,0,0,0,0,0,0,0,0]"]
  })
}

test "each group gets its own counts, and only from runs that were uploaded while it was in use" {
  with_server(() => {
    bench = new_bench(logged_in("admin"))
    second = new_group(bench.engineer, bench.project, on_falling_edges(alu_named("falling")))

    change_database("alter table run add constraint hold check (status = 'queued')")
    run = bench.upload("a", trace_of([(0, 1), (0, 1), (0, 1)])).int_at("id")
    bench.retire_group()
    too_late = new_group(bench.engineer, bench.project, alu)
    change_database("alter table run drop constraint hold")
    _ = bench.outcome_of(run)

    samples = [bench.group, second, too_late].map(
      group => bench.engineer.get("{group}/coverage").int_at("samples")
    )
    expect samples == [3, 2, 0]
  })
}

test "the database itself refuses to judge a run again, or to count one twice or one that failed" {
  with_server(() => {
    bench = new_bench(logged_in("admin"))
    _ = bench.run("accepted", trace_of([(0, 1)]))
    failed = bench.run("failed", trace_of([(3, 1)])).int_at("id")

    expect change_database("update run set status = 'queued'") fails e and e.status == 500
    expect change_database("insert into run_counts select * from run_counts") fails e
      and e.status == 409
    expect change_database(
      "insert into run_counts select project_id, {failed}, group_id, counts from run_counts"
    ) fails e and e.status == 500
  })
}

// ## Any order of runs and nights

type Night = Int where 0 <= it <= 3
type Trace = adds | divides | has_no_samples | is_illegal | is_damaged

// An upload isn't waited for, so a later action may come before its run is evaluated.
type Action =
  | upload(Night, Trace)
  | upload_three(Night, Trace)
  | abandon(Night, Trace)
  | abandon_again(Night)
  | send_again(Night)  // the last run, and each that's abandoned
  | add_group
  | crash

type Actions = List<Action> where it.size <= 12

// It was sampled for the first `group_count` groups.
data SentRun { night: Int, trace: Trace, group_count: Int, is_abandoned: Bool = false }

fn samples_in(trace: Trace) -> List<(Int, Int)> {
  match trace {
    :adds => [(0, 1), (0, 200), (0, 1)]
    :divides | :is_damaged => [(1, 1), (2, 99)]
    :has_no_samples => []
    :is_illegal => [(1, 200), (3, 1)]
  }
}

fn text_of(trace: Trace) -> Text {
  trace_of(samples_in(trace)) + if trace is :is_damaged { "oops" } else { "" }
}

fn SentRun.status(self) -> Text {
  match @trace {
    _ if @is_abandoned => "abandoned"
    :is_illegal => "failed"
    :is_damaged => "unreadable"
    else => "accepted"
  }
}

fn Bench.send(self, number: Int, trace: Trace) {
  expect @upload("run {number}", text_of(trace)).status() == 202
}

fn Bench.abandon(self, number: Int, trace: Trace) {
  @wait_for_runs()  // or they'd be abandoned with it
  _ = abandoned_run(self, "run {number}", text_of(trace))
}

// Every second group has conditions. It skips a nop, and is undecided if b isn't small.
fn is_gated(position: Int) -> Bool { position % 2 == 1 }

fn definition_at(position: Int) -> Text {
  if not is_gated(position) { return alu_named("alu {position}") }
  conditions = `{"all_of": [{"signal": "top.op", "ranges": [{"low": 0, "high": 1}]}],`
    + `"any_of": [{"signal": "top.b", "ranges": [{"low": 1, "high": 15}]},`
    + `{"signal": "top.absent", "ranges": [{"low": 1, "high": 1}]}]}`
  alu_when(conditions).replace("alu", "alu {position}")
}

const count_names: List<Text> = ["runs", "samples", "skipped", "undecided"]

// Returns those counts, each bin's hits, each cross bin's, and then the `hit` of each bin's
// `cross`.
fn shown_totals(engineer: TestClient, group: Str, night: Int) -> List<Int> {
  coverage = engineer.get("{group}/coverage?night={date_of(night)}")
  cross_bins = engineer.get("{group}/cross-bins?night={date_of(night)}")
  count_names.map(name => coverage.int_at(name))
    + List.filled_by(7, at => coverage.int_at("signals.{at / 4}.bins.{at % 4}.hits"))
    + List.filled_by(12, at => cross_bins.int_at("items.{at}.hits"))
    + List.filled_by(7, at => coverage.int_at("signals.{at / 4}.bins.{at % 4}.cross.hit"))
}

// The same, worked out from the runs and from alu's definition.
fn expected_totals(position: Int, runs: [SentRun]) -> List<Int> {
  edges = runs.flat_map(run => samples_in(run.trace))
  kept = edges.filter(((op, _)) => op != 2 or not is_gated(position))
  samples = kept.filter(((_, b)) => b == 1 or not is_gated(position))
  values_of_b = [0, 1, 200]
  covered = [(0, 1), (0, 200), (1, 1), (1, 200)].filter(counted => samples.has(counted))
  List.filled_by(
    4,
    at => [runs.size, samples.size, edges.size - kept.size, kept.size - samples.size][at],
  )
    + List.filled_by(4, bin => samples.count(((op, _)) => op == bin))
    + List.filled_by(3, bin => samples.count(((_, b)) => b == values_of_b[bin]))
    + List.filled_by(12, at => samples.count(sample => sample == (at / 3, values_of_b[at % 3])))
    + List.filled_by(4, bin => covered.count(((op, _)) => op == bin))
    + List.filled_by(3, bin => covered.count(((_, b)) => b == values_of_b[bin]))
}

fn check_totals_after(actions: [Action]) {
  with_server(() => {
    bench = new_bench(logged_in("admin"))
    var groups: List<Text> = [bench.group], sent = List<SentRun>()
    for action in actions {
      match action {
        :upload(night, trace) | :upload_three(night, trace) => {
          set_night(night)
          count = if action is :upload_three(_, _) { 3 } else { 1 }
          _ = tasks.map_index(count, n => bench.send(sent.size + n, trace))
          sent.grow_by(count, SentRun { night, trace, group_count: groups.size })
        }
        :abandon(night, trace) => {
          set_night(night)
          bench.abandon(sent.size, trace)
          sent.push(SentRun { night, trace, group_count: groups.size, is_abandoned: true })
        }
        :abandon_again(night) => if sent.find_where(run => run.is_abandoned) is some(number) {
          set_night(night)
          bench.abandon(number, sent[number].trace)
          sent[number].night = night
        }
        :send_again(night) => {
          set_night(night)
          for number in 0..sent.size {
            (trace, is_abandoned) = (sent[number].trace, sent[number].is_abandoned)
            if is_abandoned or number == sent.size - 1 {
              _ = tasks.map_index(2, _ => bench.send(number, trace))
            }

            if is_abandoned {
              sent[number] = SentRun { night, trace, group_count: groups.size }
            }
          }
        }
        :add_group =>
          groups.push(new_group(bench.engineer, bench.project, definition_at(groups.size)))
        :crash => {
          kill()
          start([])
        }
      }
    }

    bench.wait_for_runs()
    for number, run in sent {
      shown = bench.engineer.get("{bench.project}/runs?name=run+{number}")
      expect shown.text_at("items.0.status") == run.status()
        and shown.text_at("items.0.night") == date_of(run.night)
    }

    for at, group in groups {
      accepted = sent.filter(run => at < run.group_count and run.status() == "accepted")
      for night in -1..=4 {
        expect shown_totals(bench.engineer, group, night)
          == expected_totals(at, accepted.filter(run => run.night <= night))

        own = bench.engineer.get("{group}/comparison?own_runs_only=true&night={date_of(night)}")
        expect count_names.map(name => own.int_at("after.{name}"))
          == expected_totals(at, accepted.filter(run => run.night == night))[..4]
      }
    }
  })
}

test "each night's totals are the sum of its accepted runs and earlier ones, in any order" (
  actions: Actions,
) {
  set_time_limit(5m)
  check_totals_after(actions)
}

// A quick run draws only a few orders, so these are always tried.
test "the totals are right for three runs on three nights, in every order" {
  set_time_limit(5m)
  check_totals_after([
    :add_group,
    :upload(each(0..3), :adds),
    :upload(each(0..3), :divides),
    :upload(each(0..3), :adds),
  ])
}

test "the totals are right for a run that's abandoned twice, whichever night it ends in" {
  set_time_limit(5m)
  check_totals_after([
    :abandon(1, :adds),
    :abandon(1, :is_illegal),
    :upload(1, :divides),
    :add_group,
    :abandon_again(3),
    :send_again(each(0..3)),
    :crash,
    :send_again(3),
  ])
}
