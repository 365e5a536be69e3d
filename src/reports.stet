// A proposal as a client is shown it.
import format
import json { Json }
import server/db { Tx }
import server/http
import server/row_ids
import ./access { Colleague }
import ./approvals { Approval }
import ./combinations
import ./comments { Comment }
import ./credits
import ./finishes { Finish }
import ./layouts { Join, Layout }
import ./losses { Loss }
import ./palettes { Choice }
import ./parts { Car, Part }
import ./pins { Pin }
import ./proposals { Heading, Proposal, Recipe }
import ./reviews

// The limits for a route that replies with a Report. The defaults are too low for a project that's
// at its quotas, as slow/full_project.py shows. The largest submission is over 6 MB if its text is
// escaped, as in test/largest.py.
pub fn limits() -> http.Options { http.Options { max_body: 8 << 20, memory: 1 << 30, cpu: 5s } }

data SurfaceView is Json { name: Text, material: Text, finish: Text }

data PartView is Json {
  position: Text,
  revision: Int?,
  source_id: Int?,
  name: Text,
  model: Text,
  surfaces: List<SurfaceView>,
}

data NamedFinish is Json { name: Text, finish: format.Flat<Finish> }

data Credit is Json { designer_id: Int, name: Text, positions: List<Text> }

// A comment is outdated if a part that it's about has been revised since.
pub data CommentView is Json {
  id: Int,
  author_id: Int,
  proposal_id: Int,
  about: List<Pin>,
  text: Text,
  is_outdated: Bool,
}

// Nothing is ever deleted, so a repeated reply may always show these.
pub CommentView is row_ids.Searchable {
  skip about
  skip text
}

// All that's shown of a car, which doesn't need it to be saved.
pub data Contents is Json {
  based_on: Int?,
  changed_positions: List<Text>?,
  is_complete: Bool,
  missing_positions: List<Text>,
  parts: List<PartView>,
  finishes: List<NamedFinish>,
  finish_choices: List<Choice>?,
  credits: List<Credit>,
  approvals: List<Approval>,
  unchecked_parts: List<Text>,
  unchecked_joins: List<Join>,
  open_comments: List<CommentView>,
  dropped_approvals: List<Loss>,
  dropped_comments: List<Loss>,
}

pub data Report is Json { heading: format.Flat<Heading>, contents: format.Flat<Contents> }

pub fn load(edit tx: Tx, id: Int) -> Report {
  Proposal { heading, layout, car } = proposals.load(edit tx, id)
  recipe = proposals.load_recipe(edit tx, id)
  sources = proposals.load_cars(edit tx, source_ids(car, recipe?.based_on))
  contents = load_contents(edit tx, heading.project_id, layout, car, sources, recipe)
  Report { heading: format.Flat(heading), contents: format.Flat(contents) }
}

fn source_ids(car: Car, based_on: Int?) -> Set<Int> {
  var ids = Set.of(car.filter_map((_, part) => part.source_id))
  if based_on is some(id) { ids.add(id) }
  ids
}

// `sources` has the cars that this one's parts came from, and its base, by their proposals' ids.
pub fn load_contents(
  edit tx: Tx,
  project_id: Int,
  layout: Layout,
  car: Car,
  sources: Map<Int, Car>,
  recipe: Recipe?,
) -> Contents {
  filled = (layout.required + layout.optional).filter(position => car.has(position))
  missing_positions = layout.missing_from(filled)
  given = reviews.load_approvals(edit tx, project_id)
  made = reviews.load_comments(edit tx, project_id)
  lineages = reviews.load_lineages(edit tx, project_id, made)
  based_on = recipe?.based_on
  Contents {
    based_on,
    changed_positions: based_on.map(id => combinations.changed_positions(sources[id], car)),
    is_complete: missing_positions.is_empty(),
    missing_positions,
    parts: filled.map(position => part_view(position, car[position])),
    finishes: finishes_in(car),
    finish_choices: recipe?.choices,
    credits: load_credits(edit tx, car),
    approvals: approvals.standing(given, car),
    unchecked_parts: approvals.unchecked_parts(given, car).sorted(),
    unchecked_joins: approvals.unchecked_joins(given, layout, car),
    open_comments: made
      .filter(each => each.is_open_in(car, lineages))
      .map(each => comment_view(each, car)),
    dropped_approvals: losses.of_approvals(given, car, sources),
    dropped_comments: losses.of_comments(made, car, sources, lineages),
  }
}

fn part_view(position: Text, part: Part) -> PartView {
  PartView {
    position,
    revision: if part.revision == parts.unsaved { none } else { part.revision },
    source_id: part.source_id,
    name: part.design.name,
    model: part.design.model,
    surfaces: part.design.surfaces.map(surface => {
      SurfaceView { name: surface.name, material: surface.material, finish: surface.finish_name }
    }),
  }
}

fn comment_view(comment: Comment, car: Car) -> CommentView {
  Comment { id, author_id, proposal_id, about, text, .. } = comment
  is_outdated = not about.all(pin => pin.is_in(car))
  CommentView { id, author_id, proposal_id, about, text, is_outdated }
}

fn finishes_in(car: Car) -> List<NamedFinish> {
  var palette = Map<Text, Finish>()
  for _, part in car {
    for surface in part.design.surfaces { palette[surface.finish_name] = surface.finish }
  }

  palette
    .map((name, finish) => NamedFinish { name, finish: format.Flat(finish) })
    .sorted_by(named => named.name[..])
}

fn load_credits(edit tx: Tx, car: Car) -> List<Credit> {
  ids = credits.designers_of(car)
  designers =
    tx.all<Colleague>("select * from {access.colleagues()} where id = any({ids}) order by id")

  designers.map(designer => Credit {
    designer_id: designer.id,
    name: designer.name,
    positions: credits.positions_by(car, designer.id).sorted(),
  })
}
