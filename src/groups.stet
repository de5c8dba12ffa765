// Engineers define a project's cover groups, and retire those that they no longer want sampled.
import error
import json { Json }
import sql { Row }
import server/db { Page, Tx }
import server/http { Created }
import server/owned
import server/row
import server/row_ids { Id }
import server/verbs { Verbs }
import ./access { Engineer, Groups }
import ./cover { Definition, Group }

pub fn add_routes(edit router: http.Router<Text>) {
  router.query("GET /projects/:project/groups", list_groups)
  router.query("GET /projects/:project/groups/:group", show_group)
  router.change("POST /projects/:project/groups/:group/retire", retire_group)

  // This works out the kind of every cross bin.
  router.with(
    http.Options { cpu: 2s },
    slow => slow.change("POST /projects/:project/groups", add_group),
  )
}

// Every run is sampled for all of its project's groups at once, so these limit a run's memory.
const max_groups = 500
const max_cross_bins = 1_000_000

data Summary is Json, Row { id: Id<Groups>, name: Text, cross_bins: Int, is_retired: Bool }
data Usage is Row { groups: Int, cross_bins: Int }

fn add_group(engineer: Engineer, edit tx: Tx, definition: Definition) -> Created<Summary> {
  cross_bins = Group(definition).cross_kinds.size
  groups = access.groups(engineer.project)
  used = row.required(tx.one<Usage>("""
    select count(*) as groups, coalesce(sum(cross_bins), 0)::bigint as cross_bins
    from {groups} where not is_retired
    """))

  if used.groups >= max_groups or used.cross_bins + cross_bins > max_cross_bins {
    fail error.conflict(
      "a project samples at most {max_groups} groups, with {max_cross_bins} cross bins in all",
      code: "over_quota",
    )
  }

  added = tx.execute_one<Summary>("""
    insert into {groups} (name, definition, cross_bins)
    values ({definition.name}, {json.AsText(definition)}, {cross_bins})
    on conflict (project_id, name) where not is_retired do nothing returning *
    """)

  Created(added else fail error.conflict("another group has that name", code: "name_taken"))
}

fn list_groups(engineer: Engineer, edit tx: Tx, paging: owned.Wanted<100>) -> Page<Summary> {
  tx.page<Summary>(access.groups(engineer.project), "id", paging.page())
}

// Returns the ids of the groups that aren't retired.
pub fn in_use(edit tx: Tx, project: owned.Tenant) -> List<Int> {
  tx.all<Int>("select id from {access.groups(project)} where not is_retired order by id")
}

data Stored is Row { id: Int, definition: json.AsText<Definition> }

pub fn definition_of(edit tx: Tx, project: owned.Tenant, group: Int) -> Definition {
  error.found(tx.find<Stored>(access.groups(project), group)).definition.value
}

// How many groups to read in one statement. Each may have 64 KiB.
pub const batch_size = 50

// Gives `visit` some of the ids at a time, with their definitions. The ids have to be in order.
pub fn in_batches(
  edit tx: Tx,
  project: owned.Tenant,
  ids: [Int],
  visit: fn(edit Tx, [Int], take List<Definition>) fails error.Error,
) {
  for batch in ids.chunks(batch_size) {
    found = tx.all<Stored>("""
      select id, definition from {access.groups(project)}
      where id in ({batch}) order by id
      """)

    if found.map(each => each.id) != batch { panic("they are in order, and none is deleted") }
    var definitions = List<Definition>()
    for stored in take found { definitions.push(stored.definition.value) }
    visit(edit tx, batch, definitions)
  }
}

// The ids have to be in order.
pub fn definitions_of(edit tx: Tx, project: owned.Tenant, ids: [Int]) -> List<Definition> {
  var all = List<Definition>()
  in_batches(edit tx, project, ids, (_, _, definitions) => all.append(definitions))
  all
}

fn show_group(engineer: Engineer, edit tx: Tx, group: Int) -> Definition {
  definition_of(edit tx, engineer.project, group)
}

fn retire_group(engineer: Engineer, edit tx: Tx, group: Int) {
  tx.must_change(
    "update {access.groups(engineer.project)} set is_retired = true where id = {group}"
  )
}
