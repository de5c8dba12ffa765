import json
import server/scenarios { Reply, wait }
import ./alu { alu, alu_named, example_trace, on_falling_edges, pruned, trace_of }
import ./main {
  Bench, combinations, logged_in, new_bench, new_group, new_runner, skip_days, with_server,
}

with scenarios

// The clock starts on 2027-03-01 at 09:00, so the two nights are those of 02-28 and 03-01.
fn bench_after_two_nights() -> Bench {
  bench = new_bench(logged_in("admin"), pruned)
  _ = bench.run("a", trace_of([(0, 1), (0, 200)]))
  skip_days(1)
  _ = bench.run("b", trace_of([(0, 1), (1, 1), (1, 1), (2, 1)]))
  _ = bench.run("failed", trace_of([(1, 200), (3, 1)]))
  bench
}

test "tonight's totals are compared with last night's" {
  with_server(() => {
    bench = bench_after_two_nights()
    compared = bench.engineer.get("{bench.group}/comparison")
    expect compared.json_at("before")
      == `{"night":"2027-02-28","runs":1,"samples":2,"skipped":0,"undecided":0,`
        + `"hit":5,"total":9,"cross":{"hit":2,"total":4}}`
    expect compared.json_at("after")
      == `{"night":"2027-03-01","runs":2,"samples":6,"skipped":0,"undecided":0,`
        + `"hit":7,"total":9,"cross":{"hit":3,"total":4}}`
    expect compared.json_at("changed_bins")
      == `[{"signal":"top.op","bin":"div","hits_before":0,"hits_after":2}]`
    expect compared.json_at("changed_cross_bins.items")
      == `[{"bins":{"top.op":"div","top.b":"small"},"hits_before":0,"hits_after":2}]`

    project = bench.engineer.get("{bench.project}/comparison")
    expect project.int_at("groups.size") == 1
    for side in ["before", "after"] {
      expect project.json_at("groups.0.{side}") == compared.json_at(side)
    }
  })
}

test "comparing the nights' own runs shows the bins that are no longer hit" {
  with_server(() => {
    bench = bench_after_two_nights()
    compared = bench.engineer.get("{bench.group}/comparison?own_runs_only=true")
    expect compared.int_at("after.runs") == 1 and compared.int_at("after.samples") == 4
    expect combinations(compared, "changed_cross_bins.") == ["add×large", "div×small"]
    expect compared.int_at("changed_cross_bins.items.0.hits_after") == 0
  })
}

test "any two nights can be compared, even those with no runs" {
  with_server(() => {
    bench = bench_after_two_nights()
    path = "{bench.group}/comparison"
    far_apart = bench.engineer.get("{path}?night=9999-12-31&against=2000-01-01")
    expect far_apart.int_at("before.runs") == 0 and far_apart.int_at("after.runs") == 2

    quiet = bench.engineer.get("{path}?night=2027-03-05")
    expect quiet.int_at("before.runs") == 2 and quiet.int_at("changed_bins.size") == 0
    expect bench.engineer.get("{path}?night=2027-03-05&own_runs_only=true").int_at("after.hit") == 0
    expect bench.engineer.get("{path}?night={each("0000-01-01", "0001-01-01")}").status() == 400
  })
}

// Describes each of the changed bins as "name before>after".
fn changed_bins(compared: Reply) -> Text {
  json.decode<List<ChangedBin>>(compared.json_at("changed_bins"))
    .map(each => "{each.bin} {each.hits_before}>{each.hits_after}")
    .join(", ")
}

test "changed cross bins come a page at a time, and each page has all the changed bins" {
  with_server(() => {
    bench = new_bench(logged_in("admin"))
    _ = bench.run("a", example_trace)
    first = bench.engineer.get("{bench.group}/comparison?limit=1")
    second = bench.engineer.get("{bench.group}/comparison?limit=1&after=1")
    expect first.json_at("changed_cross_bins")
      == `{"items":[{"bins":{"top.op":"add","top.b":"small"},"hits_before":0,"hits_after":1}],"next":1}`
    expect second.json_at("changed_cross_bins")
      == `{"items":[{"bins":{"top.op":"div","top.b":"large"},"hits_before":0,"hits_after":1}]}`
    for page in [first, second] {
      expect changed_bins(page) == "add 0>1, div 0>1, small 0>1, large 0>1"
    }
  })
}

test "a retired group can be compared, even backward, but its project's comparison leaves it out" {
  with_server(() => {
    bench = new_bench(logged_in("admin"))
    _ = bench.run("a", example_trace)
    bench.retire_group()
    compared = bench.engineer.get("{bench.group}/comparison?night=2027-02-27&against=2027-02-28")
    for (side, figures) in [("before", [1, 6, 10]), ("after", [0, 0, 10])] {
      expect ["runs", "hit", "total"].map(field => compared.int_at("{side}.{field}")) == figures
    }

    expect changed_bins(compared) == "add 1>0, div 1>0, small 1>0, large 1>0"
    expect bench.engineer.get("{bench.project}/comparison").json_at("groups") == "[]"
  })
}

test "a project's night starts at the hour that it chose" {
  with_server(() => {
    engineer = logged_in("admin")
    added = engineer.post("/projects", `{"name": "cpu", "night_starts_at_hour": 10}`)
    project = "/projects/{added.text_at("id")}"
    group = new_group(engineer, project, alu)
    bench = Bench { engineer, runner: new_runner(engineer, project), project, group }

    wait(59m)
    expect bench.run("a", trace_of([])).text_at("night") == "2027-02-28"
    wait(1m)
    expect bench.run("b", trace_of([])).text_at("night") == "2027-03-01"
    expect engineer.get("{project}/runs?night=2027-02-28").int_at("items.size") == 1
  })
}

test "each group is shown with its own totals, in a project of more than one batch" {
  with_server(() => {
    bench = new_bench(logged_in("admin"))
    var paths: List<Text> = [bench.group]

    // Those of the first round have both nights' runs, and those of the last have none.
    for round, count in [groups.batch_size, 2, 2] {
      for n in 0..count {
        rising = alu_named("{round}.{n}")
        definition = if n % 3 == 0 { on_falling_edges(rising) } else { rising }
        paths.push(new_group(bench.engineer, bench.project, definition))
      }

      if round == 1 { skip_days(1) }
      if round < 2 {
        _ = bench.run("{round}", trace_of(List.filled(2 + round, (round, 1))))
      }
    }

    expect bench.engineer.post("{paths.remove(1)}/retire", "").status() == 204
    for (query, samples) in [("", [5, 3, 2, 3, 0]), ("?own_runs_only=true", [3, 2, 2, 3, 0])] {
      project = bench.engineer.get("{bench.project}/comparison{query}")
      expect project.int_at("groups.size") == paths.size
      expect [0, 3, 50, 51, 52].map(at => project.int_at("groups.{at}.after.samples")) == samples
      for at, path in paths {
        alone = bench.engineer.get("{path}/comparison{query}")
        for field in ["name", "before", "after"] {
          expect project.json_at("groups.{at}.{field}") == alone.json_at(field)
        }
      }
    }
  })
}
