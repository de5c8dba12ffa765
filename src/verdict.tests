import ./alu { group_of, pruned, tally_of }

test "a run with no illegal sample is accepted, if its trace is well formed" {
  tallies: List<Tally> = [tally_of([(0, 1), (2, 0), (0, 0)], pruned)]
  expect decide(tallies, true) == :accepted([tallies[0].counts])
  expect decide(tallies, false) == :unreadable
}

test "a failed run names each group's first illegal sample, earliest first" {
  tallies: List<Tally> = [tally_of([(0, 1), (1, 0)]), tally_of([(0, 1)]), tally_of([(3, 99)])]
  expect decide(tallies, each(true, false)) == :failed([
    IllegalSample {
      group: "alu",
      time: 0,
      values: [
        SampledValue { signal: "top.op", value: 3, bin: "reserved", kind: :illegal },
        SampledValue { signal: "top.b", value: 99, bin: none, kind: none },
      ],
      rules: [],
    },
    IllegalSample {
      group: "alu",
      time: 1,
      values: [
        SampledValue { signal: "top.op", value: 1, bin: "div", kind: :counted },
        SampledValue { signal: "top.b", value: 0, bin: "zero", kind: :counted },
      ],
      rules: ["div_by_zero"],
    },
  ])
}

test "a report names each illegal rule that its sample matched, and no other rule" {
  more_rules = `"cross_rules": [`
    + `{"name": "any_zero", "kind": "illegal", "when": {"top.b": ["zero"]}},`
    + `{"name": "any_div", "kind": "ignored", "when": {"top.op": ["div"]}},`
  var tally = Tally(group_of(pruned.replace(`"cross_rules": [`, more_rules)))
  (op, rules): (Value, Str) = each((0, "any_zero"), (1, "any_zero div_by_zero"), (3, "any_zero"))
  tally.add(0, [op, 0])
  expect decide([tally], true) is :failed([sample]) and sample.rules.join(" ") == rules
}
