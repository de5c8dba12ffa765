// Projects, and the engineers who work on each.
import error
import json { Json }
import sql { Row }
import time { Date }
import server/db { Page, Tx }
import server/http { Created, SignedIn }
import server/members_sql
import server/owned { Tenant }
import server/row
import server/row_ids { Id }
import server/verbs { Verbs }
import ./access { Engineer, Person, Projects }

pub fn add_routes(edit router: http.Router<Text>) {
  router.change("POST /projects", add_project)
  router.read("GET /projects", list_projects)
  router.query("GET /projects/:project/members", list_members)
  router.change("PUT /projects/:project/members/:id", add_member)
  router.change("DELETE /projects/:project/members/:id", remove_member)
}

type ProjectName = Text where 1 <= it.char_count() <= 200

// A night is the 24 hours from `night_starts_at_hour`, in UTC.
data NewProject is Json { name: ProjectName, night_starts_at_hour: time.Hour = 12 }
data Project is Json, Row { id: Id<Projects>, name: Text, night_starts_at_hour: Int }

fn add_project(caller: SignedIn<Text>, edit tx: Tx, new: NewProject) -> Created<Project> {
  project = owned.create_tenant(edit tx, caller.owner(), access.engineer_role)
  Created(row.required(tx.execute_one<Project>("""
    insert into {access.projects(project)} (name, night_starts_at_hour)
    values ({new.name}, {new.night_starts_at_hour}) returning *
    """)))
}

// A night goes by the date on which it starts.
pub fn current_night(edit tx: Tx, project: Tenant) -> Date {
  row.required(tx.one<Date>("""
    select (now() at time zone 'UTC' - make_interval(hours => night_starts_at_hour))::date
    from {access.projects(project)}
    """))
}

fn list_projects(caller: SignedIn<Text>, paging: owned.Wanted<100>) -> Page<Project> {
  db.page<Project>(access.projects_of(caller), "name, id", paging.page())
}

fn list_members(engineer: Engineer, edit tx: Tx, paging: owned.Wanted<100>) -> Page<Person> {
  tx.page<Person>(access.people(engineer.project), "name, id", paging.page())
}

fn add_member(engineer: Engineer, edit tx: Tx, id: Str) {
  account =
    error.found(tx.one<Text>("select id from {members_sql.member_names()} account where id = {id}"))
  tx.execute("""
    insert into {access.members(engineer.project)} (who, role) values ({account}, {access.engineer_role})
    on conflict (tenant, who) do nothing
    """)
}

fn remove_member(engineer: Engineer, edit tx: Tx, id: Str) {
  members = access.members(engineer.project)
  if tx.one<Text>("select who from {members} where who <> {id} limit 1") is none {
    fail error.conflict("a project needs at least one member", code: "last_member")
  }

  tx.must_change("delete from {members} where who = {id}")
}
