// Projects, and the engineers who work on each.
import json { Json }
import sql { Row }
import server/db { Tx }
import server/http { Created, SignedIn }
import server/owned
import server/row
import server/row_ids { Id }
import server/verbs { Verbs }
import ./access { Projects }

pub fn add_routes(edit router: http.Router<Text>) { router.change("POST /projects", add_project) }

type ProjectName = Text where 1 <= it.char_count() <= 200

data NewProject is Json { name: ProjectName }
data Project is Json, Row { id: Id<Projects>, name: Text }

fn add_project(caller: SignedIn<Text>, edit tx: Tx, new: NewProject) -> Created<Project> {
  project = owned.create_tenant(edit tx, caller.owner(), access.engineer_role)
  Created(
    row.required(
      tx.execute_one<Project>(
        "insert into {access.projects(project)} (name) values ({new.name}) returning *"
      )
    )
  )
}
