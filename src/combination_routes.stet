// A director combines parts of a project's proposals into a new one, and anyone may preview that.
import error
import format
import json { Json }
import server/db { Tx }
import server/http { Created, SignedIn }
import server/verbs { Verbs }
import ./access { Director }
import ./combinations { Base, Pick }
import ./finishes
import ./layouts { Layout }
import ./lenders
import ./names { Name, Position }
import ./palettes { Choice }
import ./parts { Car, Draft }
import ./proposals { Recipe, Saved }
import ./reports { Contents, Report }

pub fn add_routes(edit router: http.Router<Text>) {
  router.with(reports.limits(), group => {
    group.change_then("POST /projects/:project_id/combinations", add_combination, show_added)
    group.query("POST /projects/:project_id/combinations/preview", preview)
  })
}

data NewPick is Json { position: Position, proposal_id: Int }
type NewPicks = List<NewPick> where it.size <= 50

type NewAction = rename_to(finishes.NewName) | use_from(Int)
data NewChoice is Json { proposal_id: Int, name: finishes.SavedName, action: NewAction }
type NewChoices = List<NewChoice> where it.size <= 1000

// Only a preview's title is optional.
data NewCombination<Title> {
  title: Title,
  based_on: Int?,
  picks: NewPicks = [],
  leave_out: List<Position> = [],
  finish_choices: NewChoices = [],
}

NewCombination<Title: Json> is Json

fn NewChoice.choice(self) -> Choice {
  action: palettes.Action = match @action {
    :rename_to(name) => :rename_to(finishes.canonical_name(name))
    :use_from(other_id) => :use_from(other_id)
  }

  Choice { proposal_id: @proposal_id, name: finishes.canonical_name(@name), action }
}

fn add_combination(
  director: Director,
  edit tx: Tx,
  project_id: Int,
  new: NewCombination<Name>,
) -> Saved {
  plan = make_plan(edit tx, project_id, new)
  refuse_nul(new.title, plan.recipe)

  // Two can't both be the first to make a repaint.
  access.wait_for_turn(edit tx, project_id)
  drafts = with_repeats(edit tx, plan.drafts)
  proposals.save(edit tx, director.author(), project_id, new.title, drafts, plan.recipe)
}

data Preview is Json { project_id: Int, title: Text?, contents: format.Flat<Contents> }

fn preview(_: SignedIn<Text>, edit tx: Tx, project_id: Int, new: NewCombination<Name?>) -> Preview {
  Plan { layout, sources, recipe, drafts } = make_plan(edit tx, project_id, new)
  refuse_nul(new.title, recipe)
  car = parts.previewed(with_repeats(edit tx, drafts))
  contents = reports.load_contents(edit tx, project_id, layout, car, sources, recipe)
  Preview { project_id, title: new.title, contents: format.Flat(contents) }
}

// What a request would make. `sources` has its base, and the cars that its parts come from.
data Plan { layout: Layout, sources: Map<Int, Car>, recipe: Recipe, drafts: List<Draft> }

// Saving and previewing share this, so that they decide and refuse alike.
fn make_plan<Title>(edit tx: Tx, project_id: Int, new: NewCombination<Title>) -> Plan {
  layout = proposals.load_layout(edit tx, project_id)
  picks = new.picks.map(pick => Pick { position: pick.position, proposal_id: pick.proposal_id })
  leave_out = new.leave_out.map(position => Text(position))
  choices = new.finish_choices.map(each => each.choice())
  base = new.based_on.map(id => Base { id, car: proposals.load_source(edit tx, project_id, id) })

  var sources = Map<Int, Car>()
  if base is some(start) { sources[start.id] = start.car }
  for pick in picks {
    if sources.has(pick.proposal_id) { continue }
    sources[pick.proposal_id] = proposals.load_source(edit tx, project_id, pick.proposal_id)
  }

  refuse_blank_names(choices, sources)
  pieces = combinations.gather(
    layout,
    sources,
    combinations.all_picks(layout, base, picks, leave_out),
  ) catch refusal {
    fail refusal.error()
  }

  lent = lenders.load_finishes(edit tx, project_id, choices)
  drafts = combinations.combine(pieces, choices, lent) catch refusal {
    fail lenders.with_clash_listed(edit tx, refusal).error()
  }

  Plan { layout, sources, recipe: Recipe { based_on: new.based_on, choices }, drafts }
}

// Only a repaint's revision is repeated, so a part keeps the history and credit that it was picked
// with.
fn with_repeats(edit tx: Tx, take drafts: List<Draft>) -> List<Draft> {
  for edit draft in drafts {
    if draft.revision is none { draft.revision = proposals.find_repaint(edit tx, draft) }
  }

  drafts
}

// Postgres can't store a NUL. This is the reply that saving one gets, which a preview has to match.
fn refuse_nul(title: Str?, recipe: Recipe) {
  has_nul = (title is some(text) and text.has('\0'))
    or recipe.choices.any(choice => choice.action is :rename_to(name) and name.has('\0'))

  if has_nul { fail error.bad_request("a value is invalid") }
}

// A choice's name may only be blank if an older build saved such a name in that proposal.
fn refuse_blank_names(choices: [Choice], sources: Map<Int, Car>) {
  for at, choice in choices {
    if not names.is_blank(choice.name) { continue }
    if sources.get(choice.proposal_id) is some(car) and has_blank_name(car) { continue }
    fail error.with_field(error.bad_request("must not be blank"), "finish_choices[{at}].name")
  }
}

fn has_blank_name(car: Car) -> Bool {
  car.any((_, part) => part.design.surfaces.any(surface => names.is_blank(surface.finish_name)))
}

fn show_added(_: Director, edit tx: Tx, id: Int) -> Created<Report>? {
  Created(reports.load(edit tx, id))
}
