import ./alu { group_of, pruned }

fn kinds_of(definition: Str) -> Text {
  group_of(definition).cross_kinds.map(kind => kind.name).join(" ")
}

test "a cross bin takes its kind from its bins and from the rules" {
  expect kinds_of(pruned)
    == [
      "ignored counted counted",  // add
      "illegal counted counted",  // div
      "ignored ignored ignored",  // nop
      "illegal illegal illegal",  // reserved
    ].join(" ")
}

test "a rule covers every bin of a signal that it leaves out, and illegal wins over ignored" {
  expect kinds_of(pruned.replace(`"top.op": ["div"], `, ""))
    == [
      "illegal counted counted",
      "illegal counted counted",
      "illegal ignored ignored",
      "illegal illegal illegal",
    ].join(" ")
}

test "a definition that makes no sense is refused, with the field at fault" {
  (right, wrong, field) = each(
    (`"low": 128`, `"low": 15`, "signals[1].bins"),
    (`"name": "small"`, `"name": "large"`, "signals[1].bins"),
    (`"name": "top.b"`, `"name": "top.op"`, "signals"),
    (`["div"]`, `["dvi"]`, "cross_rules[0].when"),
    (`["div"]`, `[]`, "cross_rules[0].when"),
    (`"top.op": ["add"]`, `"op": ["add"]`, "cross_rules[1].when"),
    (`"top.op": ["add"], "top.b": ["zero"]`, "", "cross_rules[1].when"),
    (`"kind": "ignored", "when"`, `"kind": "counted", "when"`, "cross_rules[1].kind"),
  )

  definition = json.decode<Definition>(pruned.replace(right, wrong))
  expect Group(definition) fails e and e.status == 400 and error.field_of(e) == field
}

test "a group needs a signal, and a signal needs a bin" {
  signals = each(`[]`, `[{"name": "a", "bins": []}]`)
  definition = json.decode<Definition>(`{"name": "g", "clock": "c", "signals": ` + signals + "}")
  expect Group(definition) fails e and e.status == 400
}
