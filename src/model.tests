// Runs generated reviews on the real server and on a plain model of the spec, and compares them.
// The model has no revisions: a part is the story of how it came to be, and two parts are the very
// same one if their stories are equal.
import json
import keys
import server/scenarios { Reply }
import ./combinations { Pick }
import ./studio { Team, ids, open_studio, refusal, with_server }

with scenarios, Keys, keys.KeyChecks = studio.test_keys()

type Spot = front | roof | seats | spoiler
type Paint = navy | black
type Subject = part(Spot) | front_roof | roof_seats | roof_spoiler
type Settle = leave | rename(Spot) | recolor(Spot, Spot)

// What a designer does to a copy of a car. Reshaping an empty spot puts a part there.
type Edit = reshape(Spot) | remove(Spot)
type Edits = List<Edit> where it.size <= 4

// A u8 chooses among the proposals, approvals or comments that there are by then. `copy_of` doesn't
// say what it's based on, so its parts are all new.
type Action =
  | revise(u8, Edits, is_ann: Bool)
  | copy_of(u8, Edits, is_ann: Bool)
  | approve(u8, Subject, Spot?)
  | withdraw(u8)
  | comment(u8, Subject)
  | resolve(u8, u8)
  | combine([u8; 4], left_out: Spot?, Settle)

type Actions = List<Action> where it.size <= 20

const required: List<Spot> = [:front, :roof, :seats]

data Design { shape: Text, paint_name: Text, paint: Paint }

// `story` has each proposal that created or changed the part.
data ModelPart { design: Design, story: List<Int>, designers: Set<Int>, source_id: Int? }

data ModelCar { id: Int, parts: Map<Spot, ModelPart> }

data ModelApproval {
  id: Int,
  about: List<Spot>,
  seen: List<Spot>,
  on: ModelCar,
  is_withdrawn: Bool,
}

data ModelComment { id: Int, about: List<Spot>, on: ModelCar, resolved_on: List<ModelCar> }

type Model {
  team: Team,
  cars: List<ModelCar> = [],
  approvals: List<ModelApproval> = [],
  comments: List<ModelComment> = [],
}

fn Paint.color(self) -> Text {
  if self is :navy { "#000080" } else { "#000000" }
}

fn ModelCar.filled(self) -> List<Spot> { Spot.all.filter(spot => @parts.has(spot)) }
fn ModelCar.has_all(self, spots: [Spot]) -> Bool { spots.all(spot => @parts.has(spot)) }
fn names_of(spots: [Spot]) -> List<Text> { spots.map(spot => Text(spot.name)) }

fn Subject.spots(self) -> List<Spot> {
  match self {
    :part(spot) => [spot]
    :front_roof => [:front, :roof]
    :roof_seats => [:roof, :seats]
    :roof_spoiler => [:roof, :spoiler]
  }
}

// Returns those of these spots where this car doesn't have the very part that `other` has.
fn ModelCar.differs_from(self, other: ModelCar, spots: [Spot]) -> List<Spot> {
  spots.filter(spot => @parts.get(spot)?.story != other.parts[spot].story)
}

fn ModelApproval.holds(self, car: ModelCar) -> Bool {
  not @is_withdrawn and car.differs_from(@on, @seen).is_empty()
}

fn ModelCar.grew_from(self, other: ModelCar, spots: [Spot]) -> Bool {
  spots.all(spot => {
    start = other.parts[spot].story
    @parts.get(spot) is some(part) and part.story.first_items(start.size) == start
  })
}

fn ModelComment.is_open(self, car: ModelCar) -> Bool {
  car.grew_from(@on, @about) and not @resolved_on.any(other => car.grew_from(other, @about))
}

fn Model.car(self, choice: u8) -> ModelCar { @cars[Int(choice) % @cars.size] }

// The cars that this one took its parts in these spots from.
fn Model.sources(self, car: ModelCar, spots: [Spot]) -> List<ModelCar> {
  @cars.filter(source => spots.any(spot => car.parts.get(spot)?.source_id == source.id))
}

// ## Designing

// All that an engineer would see, which leaves out what the paint is called.
fn Design.look(self) -> (Text, Paint) { (@shape, @paint) }

// The part that `source` has in this spot, as it goes into the next proposal with this design.
fn Model.carried(self, source: ModelCar, spot: Spot, design: Design, by: Int?) -> ModelPart {
  var part = ModelPart { ..source.parts[spot], design, source_id: source.id }
  if design.look() != source.parts[spot].design.look() {
    part.story.push(@cars.size)
    if by is some(designer) { part.designers.add(designer) }
  }

  part
}

fn edited(car: ModelCar, edits: [Edit]) -> Map<Spot, Design> {
  var designs = Map.of(car.filled(), spot => (spot, car.parts[spot].design))
  for each in edits {
    match each {
      :reshape(spot) => {
        edit design = designs.get_or_insert(spot, designs.values()[0])
        design.shape = if design.shape == "round" { "square" } else { "round" }
      }
      :remove(spot) => if designs.size > 1 { _ = designs.swap_remove(spot) }
    }
  }

  designs
}

fn Model.submit(edit self, designs: Map<Spot, Design>, is_ann: Bool, base: ModelCar? = none) {
  finishes = Set.of(designs.map((_, each) => studio.finish(each.paint_name, each.paint.color())))
  listed = designs.map((spot, each) => studio.part(spot.name, each.shape, each.paint_name))
  (client, designer) = if is_ann { (@team.ann, 3) } else { (@team.bo, 4) }
  reply = client.post("/projects/1/proposals", studio.proposal(finishes.keys(), listed, base?.id))

  var car = ModelCar { id: reply.int_at("id"), parts: Map() }
  for spot, design in designs {
    car.parts[spot] = if base is some(source) and source.parts.has(spot) {
      @carried(source, spot, design, designer)
    } else {
      ModelPart { design, story: [@cars.size], designers: Set.of([designer]), source_id: none }
    }
  }

  @cars.push(car)
}

// ## Combining

// The car that each part is to come from.
type Picks = Map<Spot, ModelCar>

fn send(team: Team, picks: Picks, choices: [Text]) -> Reply {
  sent = picks.map((spot, source) => Pick { position: spot.name, proposal_id: source.id })
  studio.combine(team.dee, sent, choices)
}

// If the picks that were drawn don't make a car, they're refused, and the director mends them.
fn Model.pick(self, drawn: [u8], left_out: Spot?) -> Picks {
  spots = Spot.all.filter(spot => left_out != spot)
  var picks = Map.of(spots, spot => (spot, @car(drawn[Int(spot)])))
  missing = required.filter(spot => not picks.has(spot))
  empty = spots.filter(spot => not picks[spot].parts.has(spot))
  if missing.first() is some(spot) {
    expect refusal(send(@team, picks, [])) == "422 missing_part [\"{spot.name}\"]"
  } else if empty.first() is some(spot) {
    expect refusal(send(@team, picks, [])) == "422 empty_position [\"{spot.name}\"]"
  }

  for spot in missing + empty {
    having = @cars.filter(car => car.parts.has(spot))
    picks[spot] = having[Int(drawn[Int(spot)]) % having.size]
  }

  picks
}

fn Model.combine(edit self, picks: Picks, settle: Settle) {
  var designs = Map.of(picks.keys(), spot => (spot, picks[spot].parts[spot].design))
  var sent = List<Text>()
  if settle is :rename(spot) | :recolor(spot, _) and picks.has(spot) {
    (source_id, name) = (picks[spot].id, designs[spot].paint_name)
    var action = json.object().text("rename_to", "ink"), paint: Paint? = none
    if settle is :recolor(_, like) {
      if designs.get(like)?.paint_name != name { return }
      action = json.object().int("use_from", picks[like].id)
      paint = designs[like].paint
    }

    sent.push(
      json.object()
        .int("proposal_id", source_id)
        .text("name", name)
        .object("action", action)
        .finish()
    )
    for each, source in picks {
      edit design = designs[each]
      if source.id != source_id or design.paint_name != name { continue }
      if paint is some(new) { design.paint = new } else { design.paint_name = "ink" }
    }
  }

  reply = send(@team, picks, sent)
  is_mixed = designs.any(
    (_, a) => designs.any((_, b) => a.paint_name == b.paint_name and a.paint != b.paint)
  )
  expect reply.status() == if is_mixed { 409 } else { 201 }
  if is_mixed { return }
  parts = Map.of(picks.keys(), spot => (spot, @carried(picks[spot], spot, designs[spot], none)))
  @cars.push(ModelCar { id: reply.int_at("id"), parts })
}

// ## Running and comparing

fn Model.apply(edit self, action: Action) {
  match action {
    :revise(choice, edits, is_ann) => @submit(edited(@car(choice), edits), is_ann, @car(choice))
    :copy_of(choice, edits, is_ann) => @submit(edited(@car(choice), edits), is_ann)
    :approve(choice, subject, relied_on) => {
      (on, about) = (@car(choice), subject.spots())
      others = Spot.all.filter(spot => relied_on == spot and not about.has(spot))
      seen = about + others
      is_repeat =
        @approvals.any(each => each.about == about and each.seen == seen and each.holds(on))
      reply = studio.approve(@team.eve, on.id, names_of(about), names_of(others))
      expect reply.status()
        == if not on.has_all(seen) { 422 } else if is_repeat { 409 } else { 201 }
      if reply.status() == 201 {
        @approvals.push(ModelApproval {
          id: reply.int_at("id"),
          about,
          seen,
          on,
          is_withdrawn: false,
        })
      }
    }
    :withdraw(choice) => if not @approvals.is_empty() {
      at = Int(choice) % @approvals.size
      expect @team.eve.delete("/approvals/{@approvals[at].id}").status() == 204
      @approvals[at].is_withdrawn = true
    }
    :comment(choice, subject) => {
      (on, about) = (@car(choice), subject.spots())
      reply = studio.comment_on(@team.fay, on.id, names_of(about))
      expect reply.status() == if on.has_all(about) { 201 } else { 422 }
      if reply.status() == 201 {
        @comments.push(ModelComment { id: reply.int_at("id"), about, on, resolved_on: [] })
      }
    }
    :resolve(car_choice, choice) => if not @comments.is_empty() {
      (car, at) = (@car(car_choice), Int(choice) % @comments.size)
      applies = car.grew_from(@comments[at].on, @comments[at].about)
      expect studio.resolve(@team.fay, car.id, @comments[at].id).status()
        == if applies { 204 } else { 404 }
      if applies { @comments[at].resolved_on.push(car) }
    }
    :combine(drawn, left_out, settle) => @combine(@pick(drawn, left_out), settle)
  }
}

fn texts(reply: Reply, list: Str, field: Str) -> List<Text> {
  List.filled_by(reply.int_at("{list}.size"), at => reply.text_at("{list}.{at}{field}"))
}

fn ModelCar.compare_parts(self, shown: Reply) {
  designs = @filled().map(spot => @parts[spot].design)
  expect texts(shown, "parts", ".position") == names_of(@filled())
  expect texts(shown, "parts", ".model") == designs.map(design => design.shape)
  expect texts(shown, "parts", ".surfaces.0.finish") == designs.map(design => design.paint_name)
  palette = Map.of(designs, design => (design.paint_name, design.paint.color()))
  expect texts(shown, "finishes", ".color") == palette.keys().sorted().map(name => palette[name])

  expect texts(shown, "missing_positions", "")
    == names_of(required.filter(spot => not @parts.has(spot)))
  expect shown.json_at("is_complete") == "{@has_all(required)}"

  credited = [3, 4].filter(id => @parts.any((_, part) => part.designers.has(id)))
  expect shown.int_at("credits.size") == credited.size
  for at, id in credited {
    expect shown.int_at("credits.{at}.designer_id") == id
    expect texts(shown, "credits.{at}.positions", "")
      == names_of(@filled().filter(spot => @parts[spot].designers.has(id)))
  }
}

fn Model.compare_approvals(self, car: ModelCar, shown: Reply) {
  held = @approvals.filter(approval => approval.holds(car))
  expect ids(shown, "approvals") == held.map(approval => approval.id)
  expect texts(shown, "unchecked_parts", "")
    == names_of(car.filled().filter(spot => not held.any(approval => approval.about == [spot])))

  joins = [Subject.front_roof, :roof_seats, :roof_spoiler].map(join => join.spots())
  unchecked = joins.filter(join => car.has_all(join) and not held.any(each => each.about == join))
  expect texts(shown, "unchecked_joins", ".first") == names_of(unchecked.map(join => join[0]))
  expect texts(shown, "unchecked_joins", ".second") == names_of(unchecked.map(join => join[1]))

  dropped = @approvals.filter(approval => {
    not approval.holds(car) and @sources(car, approval.about).any(source => approval.holds(source))
  })

  expect ids(shown, "dropped_approvals") == dropped.map(approval => approval.id)
  for at, approval in dropped {
    expect texts(shown, "dropped_approvals.{at}.changed", "")
      == names_of(car.differs_from(approval.on, approval.seen))
  }
}

fn Model.compare_comments(self, car: ModelCar, shown: Reply) {
  open = @comments.filter(comment => comment.is_open(car))
  expect ids(shown, "open_comments") == open.map(comment => comment.id)
  for at, comment in open {
    is_outdated = not car.differs_from(comment.on, comment.about).is_empty()
    expect shown.json_at("open_comments.{at}.is_outdated") == "{is_outdated}"
  }

  dropped = @comments.filter(comment => {
    not car.grew_from(comment.on, comment.about)
      and @sources(car, comment.about).any(source => comment.is_open(source))
  })

  expect ids(shown, "dropped_comments") == dropped.map(comment => comment.id)
  for at, comment in dropped {
    expect texts(shown, "dropped_comments.{at}.changed", "")
      == names_of(comment.about.filter(spot => not car.grew_from(comment.on, [spot])))
  }
}

// Each run starts from two rivals, whose midnights differ, and which have been reviewed. Only the
// second has a spoiler.
fn check(actions: [Action]) {
  with_server(() => {
    var model = Model { team: open_studio() }
    for at, paint in Paint.all {
      body = Design { shape: "round", paint_name: "midnight", paint }
      var designs = Map.of(Spot.all.first_items(3 + at), spot => (spot, body))
      designs[:seats] = Design { ..body, paint_name: "hide", paint: :black }
      model.submit(designs, is_ann: at == 0)
      for subject in [Subject.part(:roof), :front_roof, :roof_seats, :roof_spoiler] {
        model.apply(:approve(u8(at), subject, none))
        model.apply(:comment(u8(at), subject))
      }
    }

    for action in actions { model.apply(action) }
    for car in model.cars {
      shown = model.team.dee.get("/proposals/{car.id}")
      car.compare_parts(shown)
      model.compare_approvals(car, shown)
      model.compare_comments(car, shown)
    }
  })
}

test "the server agrees with a plain model" (actions: Actions) {
  set_time_limit(5m)
  check(actions)
}

test "they agree on a review that combines combinations" {
  check([
    :combine([0, 1, 1, 0], :spoiler, :rename(:roof)),
    :combine([0, 1, 1, 0], :spoiler, :recolor(:roof, :front)),
    :approve(3, :front_roof, :seats),
    :revise(3, [:reshape(:seats)], true),
    :resolve(4, 5),
    :combine([2, 4, 1, 0], :spoiler, :leave),
    :combine([1, 2, 4, 0], :spoiler, :leave),
    :withdraw(3),
  ])
}

test "they agree on parts that are taken out, put back, and lent by an incomplete proposal" {
  check([
    :revise(1, [:remove(:front), :remove(:spoiler)], true),
    :approve(2, :part(:roof), :front),
    :revise(2, [:reshape(:spoiler)], false),
    :approve(3, :roof_spoiler, none),
    :combine([2, 2, 0, 3], none, :leave),
    :combine([1, 2, 2, 1], :roof, :leave),
    :copy_of(1, [], true),
  ])
}
