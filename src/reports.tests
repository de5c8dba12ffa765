import tasks
import server/scenarios { Reply, wait }
import ./alu { cycle, example_trace, pruned, trace_of }
import ./main { Bench, combinations, logged_in, new_bench, skip_days, with_server }

with scenarios

test "coverage shows each bin's hits, and figures that leave out ignored and illegal bins" {
  with_server(() => {
    bench = new_bench(logged_in("admin"), pruned)
    expect bench.coverage().json_at("cross") == `{"hit":0,"total":4}`
    _ = bench.run("a", trace_of([(0, 1), (0, 0), (2, 1)]))
    _ = bench.run("b", trace_of([(0, 2), (0, 99)]))
    _ = bench.run("failed", trace_of([(1, 200), (3, 1)]))

    expect bench.coverage().body.trim()
      == [
        `{"name":"pruned","runs":2,"samples":5,"skipped":0,"undecided":0,`,
        `"hit":4,"total":9,"cross":{"hit":1,"total":4},"signals":[`,
        `{"name":"top.op","hit":1,"total":2,"bins":[`,
        `{"name":"add","kind":"counted","hits":4,"cross":{"hit":1,"total":2}},`,
        `{"name":"div","kind":"counted","hits":0,"cross":{"hit":0,"total":2}},`,
        `{"name":"nop","kind":"ignored","hits":1,"cross":{"hit":0,"total":0}},`,
        `{"name":"reserved","kind":"illegal","hits":0,"cross":{"hit":0,"total":0}}]},`,
        `{"name":"top.b","hit":2,"total":3,"bins":[`,
        `{"name":"zero","kind":"counted","hits":1,"cross":{"hit":0,"total":0}},`,
        `{"name":"small","kind":"counted","hits":3,"cross":{"hit":1,"total":2}},`,
        `{"name":"large","kind":"counted","hits":0,"cross":{"hit":0,"total":2}}]}]}`,
      ].join("")
  })
}

test "the cross bins that are still empty are listed a page at a time" {
  with_server(() => {
    bench = new_bench(logged_in("admin"), pruned)
    _ = bench.run("a", trace_of([(0, 200), (0, 200)]))
    first = bench.engineer.get("{bench.group}/cross-bins?only_empty=true&limit=2")
    expect combinations(first) == ["add×small", "div×small"]
    second =
      bench.engineer.get("{bench.group}/cross-bins?only_empty=true&after={first.int_at("next")}")
    expect combinations(second) == ["div×large"] and not second.contains(`"next"`)

    all = bench.engineer.get("{bench.group}/cross-bins")
    expect all.int_at("items.size") == 12
    expect all.json_at("items.2")
      == `{"bins":{"top.op":"add","top.b":"large"},"kind":"counted","hits":2}`
  })
}

test "coverage can be shown for an earlier night, or for one accepted run" {
  with_server(() => {
    bench = new_bench(logged_in("admin"))
    _ = bench.run("a", trace_of([(0, 1)]))
    skip_days(2)
    accepted = bench.run("b", trace_of([(1, 1), (1, 1)])).int_at("id")
    failed = bench.run("c", trace_of([(3, 1)])).int_at("id")

    expect bench.coverage().int_at("samples") == 3
    expect bench.coverage("?night=2027-03-01").int_at("samples") == 1
    expect bench.coverage("?night=2027-02-27").int_at("samples") == 0
    expect bench.coverage("?run={accepted}").int_at("samples") == 2
    expect bench.coverage("?run={failed}").status() == 404
    expect bench.coverage("?run={accepted}&night=2027-03-01").status() == 400
  })
}

// ## Each bin's cross figures

const op_bins: Str = """
  \{"name": "top.op", "bins": [
    \{"name": "add", "ranges": [\{"low": 0, "high": 0}]},
    \{"name": "div", "ranges": [\{"low": 1, "high": 1}]}]}
  """

const b_bins: Str = """
  \{"name": "top.b", "bins": [
    \{"name": "zero", "ranges": [\{"low": 0, "high": 0}]},
    \{"name": "small", "ranges": [\{"low": 1, "high": 15}]},
    \{"name": "large", "ranges": [\{"low": 128, "high": 255}]}]}
  """

fn group_with(signals: Str) -> Text {
  "\{\"name\": \"pair\", \"clock\": \"top.clk\", \"signals\": [{signals}]}"
}

const pair: Text = group_with("{op_bins}, {b_bins}")

// Its last two samples each have a signal that's in no bin, since op is x in the last.
fn trace_with_strays() -> Text {
  trace_of([(0, 5), (0, 7), (0, 0), (1, 100)]) + cycle(4, `bx " b11001000 #`)
}

fn bins_of(reply: Reply) -> List<BinView> {
  json.decode<CoverageView>(reply.body).signals.flat_map(signal => copy signal.bins)
}

// Describes each bin's `cross` as "name hit/total".
fn crosses(reply: Reply) -> Text {
  bins_of(reply).map(bin => "{bin.name} {bin.cross.hit}/{bin.cross.total}").join(", ")
}

const after_example: Str = "add 1/3, div 1/3, zero 0/2, small 1/2, large 1/2"
const after_strays: Str = "add 2/3, div 0/3, zero 1/2, small 1/2, large 0/2"

test "each bin shows how many of the cross bins that contain it were hit" {
  with_server(() => {
    bench = new_bench(logged_in("admin"), pair)
    expect crosses(bench.coverage()) == "add 0/3, div 0/3, zero 0/2, small 0/2, large 0/2"

    _ = bench.run("a", example_trace)
    coverage = bench.coverage()
    expect crosses(coverage) == after_example
    expect coverage.int_at("hit") == 6 and coverage.int_at("total") == 11
    expect coverage.json_at("cross") == `{"hit":2,"total":6}`
  })
}

test "a sample with another signal in no bin adds to a bin's hits, and not to its cross" {
  with_server(() => {
    bench = new_bench(logged_in("admin"), pair)
    _ = bench.run("a", trace_with_strays())
    expect crosses(bench.coverage()) == after_strays
    expect bins_of(bench.coverage()).map(bin => bin.hits) == [3, 1, 1, 2, 1]
  })
}

test "a bin's cross goes by the night or the run that's asked for, even in a retired group" {
  with_server(() => {
    bench = new_bench(logged_in("admin"), pair)
    night = bench.run("a", example_trace).text_at("night")
    skip_days(1)
    run = bench.run("b", trace_with_strays()).int_at("id")
    if each(false, true) { bench.retire_group() }

    expect crosses(bench.coverage()) == "add 2/3, div 1/3, zero 1/2, small 1/2, large 1/2"
    expect crosses(bench.coverage("?night={night}")) == after_example
    expect crosses(bench.coverage("?run={run}")) == after_strays
  })
}

test "in a group with one signal, each bin is in one cross bin" {
  with_server(() => {
    bench = new_bench(logged_in("admin"), group_with(b_bins))
    _ = bench.run("a", example_trace)
    expect crosses(bench.coverage()) == "zero 0/1, small 1/1, large 1/1"
  })
}

test "a bin's cross leaves out ignored and illegal cross bins, even those that were hit" {
  with_server(() => {
    bench = new_bench(logged_in("admin"))
    _ = bench.run("a", trace_of([(0, 5), (1, 5), (1, 200), (2, 0), (2, 5)]))
    expect crosses(bench.coverage())
      == "add 1/3, div 2/2, nop 0/0, reserved 0/0, zero 0/1, small 2/2, large 1/2"
  })
}

// Each run has one sample, in a cross bin of its own, so figures from other runs wouldn't add up.
test "a bin's cross comes from the same runs as its hits, while other runs are being added" {
  with_server(() => {
    bench = new_bench(logged_in("admin"), pair)
    samples = [(0, 0), (0, 5), (0, 200), (1, 0), (1, 5), (1, 200)]
    runs_seen = tasks.map_index(samples.size, n => {
      expect bench.upload("run {n}", trace_of([samples[n]])).status() == 202
      var seen = Set<Int>()
      while not seen.has(samples.size) {
        coverage = bench.coverage()
        (bins, runs) = (bins_of(coverage), coverage.int_at("runs"))
        expect bins.all(bin => bin.cross.hit == bin.hits)
        expect bins.sum(bin => bin.cross.hit) == 2 * runs
        seen.add(runs)
        wait(10ms)
      }

      seen
    })

    expect runs_seen.any(seen => seen.any(runs => 0 < runs < samples.size))
  })
}
