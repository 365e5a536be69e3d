// Works out what a request for a combination would make, or why it's refused. Saving and previewing
// both call `make`, and check nothing else about the request, so they decide and refuse alike.
import error
import server/db { Tx }
import ./access
import ./combinations { Base, Pick }
import ./layouts { Layout }
import ./lenders
import ./names
import ./palettes { Choice }
import ./parts { Car, Draft, Piece }
import ./projects
import ./proposals { Recipe }
import ./repaints

pub data Request { based_on: Int?, picks: List<Pick>, leave_out: List<Text>, choices: List<Choice> }

// `sources` has the base, and the cars that the parts come from, by their proposals' ids.
pub data Plan { layout: Layout, sources: Map<Int, Car>, recipe: Recipe, drafts: List<Draft> }

pub type Purpose = saving | previewing

// A request with several faults is refused for the first that's found. So the order of these steps,
// and of the checks inside them, decides which reply a client gets.
pub fn make(edit tx: Tx, project_id: Int, title: Str?, request: Request, purpose: Purpose) -> Plan {
  layout = projects.load_layout(edit tx, project_id)
  sources = load_sources(edit tx, project_id, request)
  refuse_blank_names(request.choices, sources)
  pieces = request.pieces(layout, sources) catch refusal { fail refusal.error() }
  lent = lenders.load_finishes(edit tx, project_id, request.choices)
  var drafts = combinations.combine(pieces, request.choices, lent) catch refusal {
    fail lenders.with_clash_listed(edit tx, refusal).error()
  }

  refuse_nul(title, request.choices)

  // Two saves can't both be the first to make a repaint. A preview adds none, so it needn't wait.
  if purpose is :saving { access.wait_for_turn(edit tx, project_id) }
  repaints.reuse_revisions(edit tx, edit drafts)

  recipe = Recipe { based_on: request.based_on, choices: request.choices }
  Plan { layout, sources, recipe, drafts }
}

// The base is checked first, and then the picks in their order.
fn load_sources(edit tx: Tx, project_id: Int, request: Request) -> Map<Int, Car> {
  var ids = Set<Int>()
  if request.based_on is some(id) { ids.add(id) }
  ids.extend(request.picks.map(pick => pick.proposal_id))
  for id in ids { proposals.check_is_in_project(edit tx, project_id, id) }
  proposals.load_cars(edit tx, ids)
}

// A choice's name may only be blank if an older build saved such a name in that proposal.
fn refuse_blank_names(choices: [Choice], sources: Map<Int, Car>) {
  for at, choice in choices {
    if not names.is_blank(choice.name) { continue }
    if sources.get(choice.proposal_id) is some(car) and has_blank_name(car) { continue }
    fail error.with_field(error.bad_request("must not be blank"), "finish_choices[{at}].name")
  }
}

fn has_blank_name(car: Car) -> Bool {
  car.any((_, part) => part.design.surfaces.any(surface => names.is_blank(surface.finish_name)))
}

fn Request.pieces(self, layout: Layout, sources: Map<Int, Car>) -> List<Piece> {
  base = @based_on.map(id => Base { id, car: sources[id] })
  combinations.gather(layout, sources, combinations.all_picks(layout, base, @picks, @leave_out))
}

// Postgres can't store a NUL. This is the reply that saving one gets, which a preview has to match.
fn refuse_nul(title: Str?, choices: [Choice]) {
  has_nul = (title is some(text) and text.has('\0'))
    or choices.any(choice => choice.action is :rename_to(name) and name.has('\0'))

  if has_nul { fail error.bad_request("a value is invalid") }
}
