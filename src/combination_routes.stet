// A director combines parts of a project's proposals into a new one, and anyone may preview that.
import error
import format
import json { Json }
import server/db { Tx }
import server/http { Created, SignedIn }
import server/verbs { Verbs }
import ./access { Director }
import ./combinations { Base, Pick }
import ./finishes
import ./layouts { Layout }
import ./lenders
import ./names { Name, Position }
import ./palettes { Choice }
import ./parts { Car, Draft }
import ./projects
import ./proposals { Recipe }
import ./repaints
import ./reports { Contents, Report }
import ./saving { Saved }

pub fn add_routes(edit router: http.Router<Text>) {
  router.with(reports.limits(), group => {
    group.change_then("POST /projects/:project_id/combinations", add_combination, show_added)
    group.query("POST /projects/:project_id/combinations/preview", preview)
  })
}

data NewPick is Json { position: Position, proposal_id: Int }
type NewPicks = List<NewPick> where it.size <= 50

type NewAction = rename_to(finishes.NewName) | use_from(Int)
data NewChoice is Json { proposal_id: Int, name: finishes.SavedName, action: NewAction }
type NewChoices = List<NewChoice> where it.size <= 1000

// Only a preview's title is optional.
data NewCombination<Title> {
  title: Title,
  based_on: Int?,
  picks: NewPicks = [],
  leave_out: List<Position> = [],
  finish_choices: NewChoices = [],
}

NewCombination<Title: Json> is Json

fn NewChoice.choice(self) -> Choice {
  action: palettes.Action = match @action {
    :rename_to(name) => :rename_to(finishes.canonical_name(name))
    :use_from(other_id) => :use_from(other_id)
  }

  Choice { proposal_id: @proposal_id, name: finishes.canonical_name(@name), action }
}

fn add_combination(
  director: Director,
  edit tx: Tx,
  project_id: Int,
  new: NewCombination<Name>,
) -> Saved {
  var plan = make_plan(edit tx, project_id, new)
  refuse_nul(new.title, plan.recipe)

  // Two can't both be the first to make a repaint.
  access.wait_for_turn(edit tx, project_id)
  repaints.reuse_revisions(edit tx, edit plan.drafts)
  saving.add_proposal(edit tx, director.author(), project_id, new.title, plan.drafts, plan.recipe)
}

data Preview is Json { project_id: Int, title: Text?, contents: format.Flat<Contents> }

fn preview(_: SignedIn<Text>, edit tx: Tx, project_id: Int, new: NewCombination<Name?>) -> Preview {
  var plan = make_plan(edit tx, project_id, new)
  refuse_nul(new.title, plan.recipe)
  repaints.reuse_revisions(edit tx, edit plan.drafts)
  car = parts.previewed(plan.drafts)
  contents = reports.load_contents(edit tx, project_id, plan.layout, car, plan.sources, plan.recipe)
  Preview { project_id, title: new.title, contents: format.Flat(contents) }
}

// What a request would make. `sources` has its base, and the cars that its parts come from.
data Plan { layout: Layout, sources: Map<Int, Car>, recipe: Recipe, drafts: List<Draft> }

// Saving and previewing share this, so that they decide and refuse alike.
fn make_plan<Title>(edit tx: Tx, project_id: Int, new: NewCombination<Title>) -> Plan {
  layout = projects.load_layout(edit tx, project_id)
  picks = new.picks.map(pick => Pick { position: pick.position, proposal_id: pick.proposal_id })
  leave_out = new.leave_out.map(position => Text(position))
  choices = new.finish_choices.map(each => each.choice())
  var ids = Set<Int>()
  if new.based_on is some(id) { ids.add(id) }
  ids.extend(picks.map(pick => pick.proposal_id))
  for id in ids { proposals.check_is_in_project(edit tx, project_id, id) }
  sources = proposals.load_cars(edit tx, ids)
  base = new.based_on.map(id => Base { id, car: sources[id] })

  refuse_blank_names(choices, sources)
  pieces = combinations.gather(
    layout,
    sources,
    combinations.all_picks(layout, base, picks, leave_out),
  ) catch refusal {
    fail refusal.error()
  }

  lent = lenders.load_finishes(edit tx, project_id, choices)
  drafts = combinations.combine(pieces, choices, lent) catch refusal {
    fail lenders.with_clash_listed(edit tx, refusal).error()
  }

  Plan { layout, sources, recipe: Recipe { based_on: new.based_on, choices }, drafts }
}

// Postgres can't store a NUL. This is the reply that saving one gets, which a preview has to match.
fn refuse_nul(title: Str?, recipe: Recipe) {
  has_nul = (title is some(text) and text.has('\0'))
    or recipe.choices.any(choice => choice.action is :rename_to(name) and name.has('\0'))

  if has_nul { fail error.bad_request("a value is invalid") }
}

// A choice's name may only be blank if an older build saved such a name in that proposal.
fn refuse_blank_names(choices: [Choice], sources: Map<Int, Car>) {
  for at, choice in choices {
    if not names.is_blank(choice.name) { continue }
    if sources.get(choice.proposal_id) is some(car) and has_blank_name(car) { continue }
    fail error.with_field(error.bad_request("must not be blank"), "finish_choices[{at}].name")
  }
}

fn has_blank_name(car: Car) -> Bool {
  car.any((_, part) => part.design.surfaces.any(surface => names.is_blank(surface.finish_name)))
}

fn show_added(_: Director, edit tx: Tx, id: Int) -> Created<Report>? {
  Created(reports.load(edit tx, id))
}
