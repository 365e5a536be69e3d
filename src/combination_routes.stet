// A director combines parts of a project's proposals into a new one, and anyone may preview that.
import format
import json { Json }
import server/db { Tx }
import server/http { Created, SignedIn }
import server/verbs { Verbs }
import ./access { Director }
import ./combinations { Pick }
import ./finishes
import ./names { Name, Position }
import ./palettes { Choice }
import ./parts
import ./plans { Plan, Request }
import ./reports { Contents, Report }
import ./saving { Saved }

pub fn add_routes(edit router: http.Router<Text>) {
  router.with(reports.limits(), group => {
    group.change_then("POST /projects/:project_id/combinations", add_combination, show_added)
    group.query("POST /projects/:project_id/combinations/preview", preview)
  })
}

data NewPick is Json { position: Position, proposal_id: Int }
type NewPicks = List<NewPick> where it.size <= 50

type NewAction = rename_to(finishes.NewName) | use_from(Int)
data NewChoice is Json { proposal_id: Int, name: finishes.SavedName, action: NewAction }
type NewChoices = List<NewChoice> where it.size <= 1000

// Only a preview's title is optional.
data NewCombination<Title> {
  title: Title,
  based_on: Int?,
  picks: NewPicks = [],
  leave_out: List<Position> = [],
  finish_choices: NewChoices = [],
}

NewCombination<Title: Json> is Json

fn NewChoice.choice(self) -> Choice {
  action: palettes.Action = match @action {
    :rename_to(name) => :rename_to(finishes.canonical_name(name))
    :use_from(other_id) => :use_from(other_id)
  }

  Choice { proposal_id: @proposal_id, name: finishes.canonical_name(@name), action }
}

fn NewCombination.request(self) -> Request {
  Request {
    based_on: @based_on,
    picks: @picks.map(pick => Pick { position: pick.position, proposal_id: pick.proposal_id }),
    leave_out: @leave_out.map(position => Text(position)),
    choices: @finish_choices.map(each => each.choice()),
  }
}

fn add_combination(
  director: Director,
  edit tx: Tx,
  project_id: Int,
  new: NewCombination<Name>,
) -> Saved {
  plan = plans.make(edit tx, project_id, new.title, new.request(), :saving)
  saving.add_proposal(edit tx, director.author(), project_id, new.title, plan.drafts, plan.recipe)
}

fn show_added(_: Director, edit tx: Tx, id: Int) -> Created<Report>? {
  Created(reports.load(edit tx, id))
}

data Preview is Json { project_id: Int, title: Text?, contents: format.Flat<Contents> }

fn preview(_: SignedIn<Text>, edit tx: Tx, project_id: Int, new: NewCombination<Name?>) -> Preview {
  Plan { layout, sources, recipe, drafts } =
    plans.make(edit tx, project_id, new.title, new.request(), :previewing)
  car = parts.previewed(drafts)
  contents = reports.load_contents(edit tx, project_id, layout, car, sources, recipe)
  Preview { project_id, title: new.title, contents: format.Flat(contents) }
}
