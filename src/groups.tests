import tasks
import server/scenarios
import ./alu { alu, pruned }
import ./main { logged_in, new_group, new_project, with_server }

with scenarios

test "a group is checked, and then kept as it was defined" {
  with_server(() => {
    ann = logged_in("admin")
    project = new_project(ann, "cpu")
    overlapping = ann.post("{project}/groups", alu.replace(`"low": 128`, `"low": 15`))
    expect overlapping.status() == 400 and overlapping.text_at("field") == "signals[1].bins"
    expect overlapping.text_at("error") == "signals[1].bins: two ranges overlap at 15"
    expect ann.post("{project}/groups", alu.replace(`"low": 128`, `"low": 256`)).status() == 400
    expect ann.post("{project}/groups", alu.replace(`"low": 128`, `"low": -1`)).status() == 400

    group = new_group(ann, project, pruned)
    expect json.decode<Definition>(ann.get(group).body) == json.decode<Definition>(pruned)
    expect ann.get("{project}/groups").int_at("items.size") == 1
    expect ann.get("{project}/groups").int_at("items.0.cross_bins") == 12
  })
}

test "a group's name is free again once it's retired" {
  with_server(() => {
    ann = logged_in("admin")
    project = new_project(ann, "cpu")
    group = new_group(ann, project, alu)
    expect ann.post("{project}/groups", alu).text_at("code") == "name_taken"
    expect ann.post("{group}/retire", "").status() == 204
    expect ann.post("{project}/groups", alu).status() == 201
    expect ann.get(group).status() == 200
  })
}

// It has 100,000 cross bins.
fn largest_group(name: Str) -> Text {
  bins =
    List.filled_by(10, n => "\{\"name\": \"{n}\", \"ranges\": [\{\"low\": {n}, \"high\": {n}}]}")
  signals = List.filled_by(5, n => "\{\"name\": \"s{n}\", \"bins\": [{bins.join(",")}]}")
  "\{\"name\": \"{name}\", \"clock\": \"clk\", \"signals\": [{signals.join(",")}]}"
}

test "groups that are added at once can't pass the project's quota" {
  set_time_limit(120s)
  with_server(() => {
    ann = logged_in("admin")
    project = new_project(ann, "cpu")
    statuses =
      tasks.map_index(12, n => ann.post("{project}/groups", largest_group("g{n}")).status())
    expect statuses.count(status => status == 201) == 10
      and statuses.count(status => status == 409) == 2
  })
}
