// Who is calling, and which rows they may reach. Each project is a tenant. A statement takes each
// table from one of these functions, and the library adds the project's condition.

import sql
import server/auth
import server/http
import server/members_sql
import server/owned { Tenant }
import server/row_ids
import server/tables
import ./database

// ## Callers

pub fn sign_in(request: http.SignInRequest) -> auth.SignIn<Text> {
  members_sql.identify_caller(request, database.accounts)
}

// Everyone in a project has this one role.
pub const engineer_role: Str = "engineer"

// ## Tables

pub type Projects {}

Projects is tables.OfTenant {
  name = "project"
  tenant_column = "id"
}

pub Projects is row_ids.Table {
  Key = Text
  fn column() -> row_ids.Column { Projects.whole().ids_in("id") }
}

pub fn projects(project: Tenant) -> sql.Writable<Projects> { Projects.writable(project) }
