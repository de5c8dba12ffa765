// Groups with conditions, from their definitions to their totals.
import server/scenarios { Reply }
import ./alu { alu, alu_when, example_trace, gated, gated_trace, whole_rst_n }
import ./helpers { evaluate }
import ./main {
  Bench, combinations, edge_counts, logged_in, new_bench, new_group, new_project, skip_days,
  with_server,
}

with scenarios

const garbage_in_reset: List<Text> = ["0 1 0 3 1", "1 0 0 1 0", "1 1 0 0 5", "1 0 1 1 200"]
const divides_by_zero: List<Text> = ["0 1 0 3 1", "1 0 1 1 0", "1 1 0 3 1"]

const unknown_enables: List<Text> = [
  "0 x x 3 1", "x 0 0 3 1", "x 1 0 3 1", "1 x 0 3 1", "1 x H 0 1",
]

// A run's status, and the counts of its first group.
fn summary_of(run: Reply) -> Text {
  "{run.text_at("status")} {edge_counts(run, "report.groups.0.")}"
}

fn Bench.hit_cross_bins(self) -> List<Text> {
  listed = @engineer.get("{@group}/cross-bins")
  var hit = List<Text>()
  for at, name in combinations(listed) {
    if listed.int_at("items.{at}.hits") > 0 { hit.push(name) }
  }

  hit
}

test "edges in reset or while idle hit no bin, and only fail a run through another group" {
  with_server(() => {
    bench = new_bench(logged_in("admin"), gated)
    expect summary_of(bench.run("a", gated_trace(garbage_in_reset))) == "accepted 2/2/0"
    expect bench.hit_cross_bins() == ["add×small", "div×large"]
    coverage = bench.coverage()
    expect coverage.int_at("hit") == 6 and coverage.int_at("total") == 10
    expect coverage.json_at("signals.0.bins.3")
      == `{"name":"reserved","kind":"illegal","hits":0,"cross":{"hit":0,"total":0}}`

    plain = new_group(bench.engineer, bench.project, alu)
    run = bench.run("b", gated_trace(garbage_in_reset))
    expect summary_of(run) == "failed 2/2/0" and edge_counts(run, "report.groups.1.") == "4/0/0"
    expect run.int_at("report.illegal_samples.size") == 1
      and run.text_at("report.illegal_samples.0.group") == "alu"
      and run.int_at("report.illegal_samples.0.time") == 5
    expect bench.coverage().body == coverage.body
    expect bench.engineer.get("{plain}/coverage").int_at("runs") == 0
  })
}

test "a sampled edge fails a run, and a report has the counts whatever its status" {
  with_server(() => {
    bench = new_bench(logged_in("admin"), gated)
    run = bench.run("a", gated_trace(divides_by_zero))
    expect summary_of(run) == "failed 2/1/0" and run.int_at("report.illegal_samples.0.time") == 15
    expect run.json_at("report.illegal_samples.0.rules") == `["div_by_zero"]`
    expect summary_of(bench.run("b", gated_trace(unknown_enables) + "oops")) == "unreadable 1/2/2"
  })
}

test "an edge is undecided if an unknown enable could change what becomes of it" {
  with_server(() => {
    bench = new_bench(logged_in("admin"), gated)
    expect summary_of(bench.run("a", gated_trace(unknown_enables))) == "accepted 1/2/2"
    expect bench.hit_cross_bins() == ["add×small"]
  })
}

test "for_edges waits for a pipeline to settle, and doesn't see a glitch between edges" {
  with_server(() => {
    settled = gated.replace(`"top.rst_n"`, `"top.rst_n", "for_edges": 3`)
    bench = new_bench(logged_in("admin"), settled)
    edges = "1 1 1 0 1 1 1 1 x 1 1 1".words().map(rst_n => "{rst_n} 1 0 0 1")
    trace = gated_trace(edges).replace("#70", each("#70", "#67 0n #68 1n #70"))
    expect summary_of(bench.run("whole", trace)) == "accepted 4/5/3"

    // Edges 3, 7, 8 and 12 are sampled, and 9 to 11 are undecided.
    so_far = List.filled_by(12, at => {
      edge_counts(bench.run("to {at}", gated_trace(edges[..=at])), "report.groups.0.")
    })

    expect so_far.join(" ")
      == "0/1/0 0/2/0 1/2/0 1/3/0 1/4/0 1/5/0 2/5/0 3/5/0 3/5/1 3/5/2 3/5/3 4/5/3"
  })
}

test "a condition's signal is unknown if it's missing, and is read just before the edge" {
  with_server(() => {
    (bench, trace) = (new_bench(logged_in("admin"), gated), gated_trace(garbage_in_reset))
    run = bench.run("a", trace.replace(whole_rst_n, "").replace(" 0n", "").replace(" 1n", ""))
    expect summary_of(run) == "accepted 0/1/3"
    expect run.json_at("report.groups.0.missing_signals") == `["top.rst_n"]`
    expect summary_of(bench.run("b", trace.replace("#5 1!", "#5 1n 1!"))) == "accepted 2/2/0"
  })
}

test "skipped and undecided edges add up over accepted runs" {
  with_server(() => {
    bench = new_bench(logged_in("admin"), gated)
    night = bench.run("a", gated_trace(garbage_in_reset)).text_at("night")
    skip_days(1)
    _ = bench.run("b", gated_trace(divides_by_zero))
    _ = bench.run("c", gated_trace(unknown_enables))
    run = bench.run("c", gated_trace(unknown_enables)).int_at("id")

    expect bench.coverage().int_at("runs") == 2 and edge_counts(bench.coverage()) == "3/4/2"
    expect edge_counts(bench.coverage("?night={night}")) == "2/2/0"
    expect edge_counts(bench.coverage("?run={run}")) == "1/2/2"
    for (path, group) in [(bench.group, ""), (bench.project, "groups.0.")] {
      for (query, after) in [("", "3/4/2"), ("?own_runs_only=true", "1/2/2")] {
        compared = bench.engineer.get("{path}/comparison{query}")
        expect edge_counts(compared, "{group}before.") == "2/2/0"
        expect edge_counts(compared, "{group}after.") == after
      }
    }
  })
}

test "a condition may be on one of the group's own signals, and changes no total" {
  with_server(() => {
    ranges = `[{"low": 0, "high": 0}, {"low": 0, "high": 0}]`
    only_adds = alu_when(`{"all_of": [{"signal": "top.op", "ranges": ` + ranges + "}]}")
    bench = new_bench(logged_in("admin"), only_adds)
    expect bench.engineer.get("{bench.project}/groups").int_at("items.0.cross_bins") == 12
    expect summary_of(bench.run("a", gated_trace(garbage_in_reset))) == "accepted 1/3/0"
    expect bench.coverage().int_at("hit") == 3 and bench.coverage().int_at("total") == 10
  })
}

test "empty conditions ask nothing" {
  with_server(() => {
    bench = new_bench(logged_in("admin"), alu_when(each("\{}", `{"all_of": [], "any_of": []}`)))
    expect summary_of(bench.run("a", example_trace)) == "accepted 2/0/0"
  })
}

test "missing signals are listed once: the clock, the group's own, all_of's and then any_of's" {
  asked = ["any", "top.b", "all", "top.clk", "all"].map(name => "\{\"signal\": \"{name}\", {one}}")
  group = alu_when("\{\"any_of\": [{asked[..3].join(",")}], \"all_of\": [{asked[3..].join(",")}]}")
  expect evaluate([group], "$enddefinitions $end").groups[0].missing_signals
    == ["top.clk", "top.op", "top.b", "all", "any"]
}

// ## Definitions

const one: Str = `"ranges": [{"low": 1, "high": 1}]`

fn conditions(count: Size) -> Text {
  "[{List.filled_by(count, at => "\{\"signal\": \"top.c{at}\", {one}}").join(", ")}]"
}

fn with_condition(fields: Str) -> Text { "\{\"any_of\": [\{{fields}}]}" }

test "conditions that make no sense are refused, with the field at fault" {
  wrong: List<(Text, Text)> = [
    (with_condition(`"signal": "a"`), ".any_of[0].ranges"),
    (with_condition(`"signal": "a", "ranges": []`), ".any_of[0].ranges"),
    (with_condition(`"signal": "a", "ranges": [{"low": 2, "high": 1}]`), ".any_of[0].ranges[0]"),
    (with_condition(one), ".any_of[0].signal"),
    (with_condition(`"signal": "", ` + one), ".any_of[0].signal"),
    (with_condition(`"signal": "a\u0000", ` + one), ".any_of[0].signal"),
    (with_condition(`"signal": "a", "for_edges": 0, ` + one), ".any_of[0].for_edges"),
    (with_condition(`"signal": "a", "for_edges": 1000001, ` + one), ".any_of[0].for_edges"),
    (with_condition(`"signal": "a", "for_edges": 1.5, ` + one), ".any_of[0].for_edges"),
    (with_condition(`"signal": "a", "for_edges": null, ` + one), ".any_of[0].for_edges"),
    (with_condition(`"signal": "a", "for_edge": 2, ` + one), ".any_of[0].for_edge"),
    ("\{\"all_of\": {conditions(9)}, \"any_of\": {conditions(8)}}", ""),
    (`{"none_of": []}`, ".none_of"),
    (`{"all_of": null}`, ".all_of"),
    ("null", ""),
    ("[]", ""),
  ]

  with_server(() => {
    ann = logged_in("admin")
    groups = "{new_project(ann, "cpu")}/groups"
    for (sample_when, field) in wrong {
      reply = ann.post(groups, alu_when(sample_when))
      expect reply.status() == 400 and reply.text_at("field") == "sample_when{field}"
    }

    expect ann.get(groups).int_at("items.size") == 0
  })
}

test "a group is shown with its conditions, and without sample_when if it had none" {
  with_server(() => {
    bench =
      new_bench(logged_in("admin"), gated.replace(`"top.wr"`, `"top.wr", "for_edges": 1000000`))
    high = `"ranges":[{"low":1,"high":1}],"for_edges"`
    expect bench.engineer.get(bench.group).json_at("sample_when")
      == `{"all_of":[{"signal":"top.rst_n",`
        + high
        + `:1}],`
        + `"any_of":[{"signal":"top.rd",`
        + high
        + `:1},{"signal":"top.wr",`
        + high
        + `:1000000}]}`

    plain = new_group(bench.engineer, bench.project, alu)
    expect not bench.engineer.get(plain).contains("sample_when")
  })
}

test "a group may have 16 conditions as well as 16 signals" {
  signals =
    List.filled_by(16, at => "\{\"name\": \"s{at}\", \"bins\": [\{\"name\": \"b\", {one}}]}")
  widest = """
    \{"name": "widest", "clock": "clk", "signals": [{signals.join(",")}],
     "sample_when": \{"all_of": {conditions(8)}, "any_of": {conditions(8).replace("top.c", "top.d")}}}
    """

  with_server(() => {
    ann = logged_in("admin")
    groups = "{new_project(ann, "cpu")}/groups"
    for (definition, cross_bins) in [
      (widest, 1),
      (alu_when("\{\"all_of\": {conditions(8)}, \"any_of\": {conditions(8)}}"), 12),
    ] {
      reply = ann.post(groups, definition)
      expect reply.status() == 201 and reply.int_at("cross_bins") == cross_bins
    }
  })
}
