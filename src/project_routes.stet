// A director opens a project: one car, for which designers make rival proposals.
import error
import json { Json }
import sql { Row }
import server/db { Page, Tx }
import server/http { Created, SignedIn }
import server/owned
import server/row
import server/row_ids { Id }
import server/verbs { Verbs }
import ./access { Director, Projects }
import ./layouts { Join, Layout }
import ./names { Name, Position }

pub fn add_routes(edit router: http.Router<Text>) {
  router.change("POST /projects", add_project)
  router.read("GET /projects", list_projects)
  router.read("GET /projects/:id", show_project)
}

type Positions = List<Position> where it.size <= 50

data NewJoin is Json { first: Position, second: Position }
type NewJoins = List<NewJoin> where it.size <= 200

data NewProject is Json {
  name: Name,
  required: Positions,
  optional: Positions = [],
  joins: NewJoins = [],
}
  where required.size >= 1 and required.size + optional.size <= 50,
    "must have 1 to 50 positions, of which at least one is required"

data Project is Json, Row {
  id: Id<Projects>,
  name: Text,
  required: List<Text>,
  optional: List<Text>,
  joins: json.AsText<List<Join>>,
}

Project is row_ids.Searchable { skip joins }

fn add_project(director: Director, edit tx: Tx, new: NewProject) -> Created<Project> {
  layout = Layout {
    required: new.required.map(position => Text(position)),
    optional: new.optional.map(position => Text(position)),
    joins: new.joins.map(join => Join { first: join.first, second: join.second }),
  }

  layout.validate() catch refusal { fail refusal.error() }
  Created(row.required(tx.execute_one<Project>("""
    insert into {access.projects_for(director)} (name, required, optional, joins)
    values (
      {new.name}, {layout.required}::text[], {layout.optional}::text[], {json.AsText(layout.joins)})
    returning *
    """)))
}

fn list_projects(_: SignedIn<Text>, paging: owned.Wanted<100>) -> Page<Project> {
  db.page<Project>(access.projects(), "id", paging.page())
}

fn show_project(_: SignedIn<Text>, id: Int) -> Project {
  error.found(db.find<Project>(access.projects(), id))
}
