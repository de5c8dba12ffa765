// Who is calling, and which rows they may reach. Each project is a tenant. A statement takes each
// table from one of these functions, and the library adds the project's condition.

import json { Json }
import sql { Row }
import server/api_keys_sql
import server/auth
import server/db { Tx }
import server/http { SignedIn }
import server/jobs_sql
import server/members_sql
import server/owned { Tenant }
import server/row_ids
import server/tables { Admits }
import server/verbs
import ./database

// ## Callers

// An engineer sends a session's token, and a runner sends a key. The library refuses a key on any
// route that doesn't ask for one.
pub fn sign_in(request: http.SignInRequest) -> auth.SignIn<Text> {
  by_session = members_sql.identify_caller(request, database.accounts)
  if by_session is not :unknown { return by_session }
  api_keys_sql.by_api_key(request.bearer(), members_sql.account_of)
}

// Everyone in a project has this one role.
pub const engineer_role: Str = "engineer"

// Every key has this one scope.
pub const upload_scope: Str = "upload"

pub data Membership is Row { role: Text }
pub type Members = tables.Seats<Membership>

pub data InProject { project: Text }

// A member of the project in the path. Anyone else gets 404. In a change, the project is locked.
pub check Engineer { pub project: Tenant, pub caller: SignedIn<Text> }

pub Engineer is verbs.Caller<Text> {
  checks = ["member"]
  fn admit(take by: SignedIn<Text>, given: InProject, edit tx: Tx) -> Engineer {
    (project, _) = Members.admit_in(edit tx, by.owner(), given.project)
    Engineer { project, caller: by }
  }
}

// A route that has these `caller_kinds` takes runners' keys, and has to call `admit_runner`.
pub const runner_kinds: [auth.Kind] = ["scoped"]

// Fails with 404 if the caller's key is for another project.
pub fn admit_runner(caller: SignedIn<Text>, project: Str) -> Tenant {
  api_keys_sql.tenant<Membership>(caller, project, upload_scope).0
}

// ## Tables

pub fn members(project: Tenant) -> sql.Writable<Members> { Members.writable(project) }

pub data Person is Json, Row { id: Text, name: Text }

pub fn people(project: Tenant) -> sql.Rows<Person> {
  """
    select account.id, account.name
    from {Members.readable(project)} seat join {members_sql.member_names()} account on account.id = seat.who
    """
}

pub type Projects {}

Projects is tables.OfTenant {
  name = "project"
  tenant_column = "id"
}

pub Projects is row_ids.Table {
  Key = Text
  fn column() -> row_ids.Column { Projects.whole().ids_in("id") }
}

pub fn projects(project: Tenant) -> sql.Writable<Projects> { Projects.writable(project) }

pub fn projects_of(caller: SignedIn<Text>) -> sql.Rows<Projects> {
  Projects.readable_in(Members.tenants_of(caller.owner()))
}

pub type Groups {}

// Counts are kept by the positions of a group's bins, so its definition never changes.
Groups is tables.OfTenant {
  name = "cover_group"
  tenant_column = "project_id"
  fixed = ["definition"]
}

pub Groups is row_ids.Table {
  Key = Int
  fn column() -> row_ids.Column { Groups.whole().ids_in("id") }
}

pub fn groups(project: Tenant) -> sql.Writable<Groups> { Groups.writable(project) }

pub type Runs {}

Runs is tables.OfTenant {
  name = "run"
  tenant_column = "project_id"
}

pub fn runs(project: Tenant) -> sql.Writable<Runs> { Runs.writable(project) }

pub type Traces {}

Traces is tables.OfTenant {
  name = "trace"
  tenant_column = "project_id"
}

pub fn traces(project: Tenant) -> sql.Writable<Traces> { Traces.writable(project) }

// Deletes every project's traces as their times come, until the server stops.
pub fn delete_due_traces() {
  jobs_sql.times(Traces.whole(), "delete_at", key: "id").when_due_as_owner(delete_trace)
}

fn delete_trace(project: Tenant, edit tx: Tx, id: Str) {
  tx.must_change("delete from {traces(project)} where id = {id}::bigint")
}

pub type TraceChunks {}

TraceChunks is tables.OfTenant {
  name = "trace_chunk"
  tenant_column = "project_id"
}

pub fn trace_chunks(project: Tenant) -> sql.Writable<TraceChunks> { TraceChunks.writable(project) }

pub type RunCounts {}

RunCounts is tables.OfTenant {
  name = "run_counts"
  tenant_column = "project_id"
}

pub fn run_counts(project: Tenant) -> sql.Writable<RunCounts> { RunCounts.writable(project) }

pub type Totals {}

Totals is tables.OfTenant {
  name = "total"
  tenant_column = "project_id"
}

pub fn totals(project: Tenant) -> sql.Writable<Totals> { Totals.writable(project) }
