// Loads a project's layout.
import error
import json
import sql { Row }
import server/db { Tx }
import ./access
import ./layouts { Join, Layout }

data LayoutRow is Row { required: List<Text>, optional: List<Text>, joins: json.AsText<List<Join>> }

// Fails with 404 if there's no such project.
pub fn load_layout(edit tx: Tx, project_id: Int) -> Layout {
  found =
    error.found(tx.one<LayoutRow>("select * from {access.projects()} where id = {project_id}"))
  Layout { required: found.required, optional: found.optional, joins: found.joins.value }
}
