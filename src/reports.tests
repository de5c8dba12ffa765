import server/scenarios { Reply }
import ./evaluation { trace_of }
import ./main { logged_in, new_bench, skip_days, with_server }

with scenarios

test "coverage shows each bin's hits, and figures that leave out ignored and illegal bins" {
  with_server(() => {
    bench = new_bench(logged_in("admin"))
    expect bench.engineer.get("{bench.group}/coverage").json_at("cross") == `{"hit":0,"total":4}`
    _ = bench.run("a", trace_of([(0, 1), (0, 0), (2, 1)]))
    _ = bench.run("b", trace_of([(0, 2), (0, 99)]))
    _ = bench.run("failed", trace_of([(1, 200), (3, 1)]))

    expect bench.engineer.get("{bench.group}/coverage").body.trim()
      == [
        `{"name":"alu","runs":2,"samples":5,"skipped":0,"undecided":0,`,
        `"hit":4,"total":9,"cross":{"hit":1,"total":4},"signals":[`,
        `{"name":"top.op","hit":1,"total":2,"bins":[`,
        `{"name":"add","kind":"counted","hits":4},{"name":"div","kind":"counted","hits":0},`,
        `{"name":"nop","kind":"ignored","hits":1},{"name":"reserved","kind":"illegal","hits":0}]},`,
        `{"name":"top.b","hit":2,"total":3,"bins":[{"name":"zero","kind":"counted","hits":1},`,
        `{"name":"small","kind":"counted","hits":3},{"name":"large","kind":"counted","hits":0}]}]}`,
      ].join("")
  })
}

// Describes each cross bin on a page as "op×b".
pub fn combinations(reply: Reply, page: Str = "") -> List<Text> {
  List.filled_by(reply.int_at("{page}items.size"), at => {
    json.decode<Map<Text, Text>>(reply.json_at("{page}items.{at}.bins")).values().join("×")
  })
}

test "the cross bins that are still empty are listed a page at a time" {
  with_server(() => {
    bench = new_bench(logged_in("admin"))
    _ = bench.run("a", trace_of([(0, 200), (0, 200)]))
    first = bench.engineer.get("{bench.group}/cross-bins?only_empty=true&limit=2")
    expect combinations(first) == ["add×small", "div×small"]
    second =
      bench.engineer.get("{bench.group}/cross-bins?only_empty=true&after={first.int_at("next")}")
    expect combinations(second) == ["div×large"] and not second.contains(`"next"`)

    all = bench.engineer.get("{bench.group}/cross-bins")
    expect all.int_at("items.size") == 12
    expect all.json_at("items.2")
      == `{"bins":{"top.op":"add","top.b":"large"},"kind":"counted","hits":2}`
  })
}

test "coverage can be shown for an earlier night, or for one accepted run" {
  with_server(() => {
    bench = new_bench(logged_in("admin"))
    _ = bench.run("a", trace_of([(0, 1)]))
    skip_days(2)
    accepted = bench.run("b", trace_of([(1, 1), (1, 1)])).int_at("id")
    failed = bench.run("c", trace_of([(3, 1)])).int_at("id")

    path = "{bench.group}/coverage"
    expect bench.engineer.get(path).int_at("samples") == 3
    expect bench.engineer.get("{path}?night=2027-03-01").int_at("samples") == 1
    expect bench.engineer.get("{path}?night=2027-02-27").int_at("samples") == 0
    expect bench.engineer.get("{path}?run={accepted}").int_at("samples") == 2
    expect bench.engineer.get("{path}?run={failed}").status() == 404
    expect bench.engineer.get("{path}?run={accepted}&night=2027-03-01").status() == 400
  })
}
