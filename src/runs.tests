import server/scenarios { becomes_true }
import server/test_db
import ./alu { alu, alu_header, example_trace, trace_of }
import ./main { Bench, logged_in, new_bench, new_group, new_project, new_runner, with_server }

with scenarios

test "a long trace is sampled to its end, and then deleted" {
  with_server(() => {
    bench = new_bench(logged_in("admin"))
    run = bench.run("long", trace_of(List.filled(20_000, (1, 200))))
    expect run.text_at("status") == "accepted" and run.int_at("report.groups.0.samples") == 20_000
    expect becomes_true(1m, () => test_db.rows("select position from trace_chunk").is_empty())
  })
}

test "a run that hits an illegal bin fails, and its report names the sample" {
  with_server(() => {
    run = new_bench(logged_in("admin")).run("a", trace_of([(0, 1), (1, 0), (3, 1)]))
    expect run.text_at("status") == "failed" and run.text_at("report.timescale") == "1ns"
    expect run.json_at("report.illegal_samples")
      == `[{"group":"alu","time":15,"values":[`
        + `{"signal":"top.op","value":1,"bin":"div","kind":"counted"},`
        + `{"signal":"top.b","value":0,"bin":"zero","kind":"counted"}],"rules":["div_by_zero"]}]`
  })
}

test "a signal that's pulled up into an illegal bin fails the run, which adds nothing" {
  with_server(() => {
    bench = new_bench(logged_in("admin"))
    run = bench.run("a", alu_header + `#0 0! bHH " b1 # #5 1!`)
    expect run.text_at("status") == "failed"
    expect run.json_at("report.illegal_samples")
      == `[{"group":"alu","time":5,"values":[`
        + `{"signal":"top.op","value":3,"bin":"reserved","kind":"illegal"},`
        + `{"signal":"top.b","value":1,"bin":"small","kind":"counted"}],"rules":[]}]`
    expect test_db.rows("select runs from total").is_empty()
  })
}

test "a file that isn't a trace is unreadable, and runs are found by status or name" {
  with_server(() => {
    bench = new_bench(logged_in("admin"))
    run = bench.run("bad", "\ntime,clk\n")
    expect run.text_at("status") == "unreadable" and run.int_at("report.malformed.line") == 2
    expect bench.run("empty", "").text_at("status") == "unreadable"
    _ = bench.run("good", trace_of([]))

    expect run_names(bench, "") == ["good", "empty", "bad"]
    expect run_names(bench, "?status=unreadable") == ["empty", "bad"]
    expect run_names(bench, "?name=bad") == ["bad"]
  })
}

fn run_names(bench: Bench, query: Str) -> List<Text> {
  listed = bench.engineer.get("{bench.project}/runs{query}")
  List.filled_by(listed.int_at("items.size"), at => listed.text_at("items.{at}.name"))
}

test "a retired group no longer fails runs" {
  with_server(() => {
    bench = new_bench(logged_in("admin"))
    bench.retire_group()
    _ = new_group(bench.engineer, bench.project, alu.replace("illegal", "ignored"))
    expect bench.run("a", trace_of([(3, 1)])).text_at("status") == "accepted"
  })
}

test "a project with no groups still judges runs, and a later group has none of them" {
  with_server(() => {
    engineer = logged_in("admin")
    project = new_project(engineer, "cpu")
    empty = Bench { engineer, runner: new_runner(engineer, project), project, group: "" }
    run = empty.run("a", example_trace)
    expect run.text_at("status") == "accepted" and run.json_at("report.groups") == "[]"
    expect empty.run("b", example_trace + "oops").text_at("status") == "unreadable"
    expect engineer.get("{project}/comparison").body.trim() == `{"groups":[]}`

    bench = Bench { ..empty, group: new_group(engineer, project, alu) }
    expect bench.coverage().int_at("runs") == 0
    expect bench.coverage("?run={run.int_at("id")}").status() == 404
  })
}

test "a run that's cut short after an illegal sample fails, and its report has both" {
  with_server(() => {
    run = new_bench(logged_in("admin")).run("a", alu_header + `#0 0! b1 " b0 # #5 1! b1`)
    expect run.text_at("status") == "failed"
    expect run.int_at("report.illegal_samples.size") == 1
      and run.int_at("report.illegal_samples.0.time") == 5
    expect run.json_at("report.malformed") == `{"line":8,"reason":"the trace is cut short"}`
  })
}
